// A worker's answer to a lesson's question.
import time { Date }
import ./schedule { Progress }

// How the lesson came to them. Only a wrong answer to a `review` is a case of forgetting, since
// they had it right the time before.
pub type Stage = new | review | retry

pub fn stage_after(progress: Progress?) -> Stage {
  last = progress else return :new
  if last.was_missed() { :retry } else { :review }
}

// `choice` is a position in `Question.choices`.
pub data Answer { lesson_id: Text, day: Date, choice: Size, stage: Stage }

pub fn Answer.is_right(self) -> Bool { @choice == 0 }

// Answers that are alike are counted together, by their lesson, day, stage and choice. The stage is
// saved as its position, so a new one has to go last.
pub type TallyKey = (Text, Date, Int, Int)

pub fn Answer.tally_key(self) -> TallyKey { (@lesson_id, @day, Int(@stage), @choice) }
