// The parts of the mine that people work in, such as Pit and Plant.
pub type AreaName = Text
  where not it.is_blank() and it.char_count() <= 40, "Enter a name of up to 40 characters."

pub data Area { key id: Text, name: AreaName }

pub type AreaIds = List<Text> where not it.is_empty(), "Choose at least one area, or everyone."

// Whom a lesson is for.
pub type Audience = everyone | areas(AreaIds)

// Someone who has no area gets every lesson, so that an oversight hides nothing.
pub fn Audience.includes(self, their_areas: [Text]) -> Bool {
  // Every claim about whom a lesson is for rests on this.
  claim result
    == (self is not :areas(named)
      or their_areas.size == 0
      or any id: Text { named.has(id) and their_areas.has(id) })

  match self {
    :everyone => true
    :areas(ids) => their_areas.is_empty() or their_areas.any(id => ids.has(id))
  }
}

pub fn Audience.area_ids(self) -> List<Text> {
  if self is :areas(ids) { ids } else { [] }
}
