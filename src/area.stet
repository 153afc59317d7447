// The parts of the mine that people work in, such as Pit and Plant.
pub type AreaName = Text
  where not it.is_blank() and it.char_count() <= 40, "Enter a name of up to 40 characters."

pub data Area { key id: Text, name: AreaName }
