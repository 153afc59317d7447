// A worker's answer to a lesson's question.
import ./schedule { Progress }

// How the lesson came to them. Only a wrong answer to a `review` is a case of forgetting, since
// they had it right the time before.
pub type Stage = new | review | retry

pub fn stage_after(progress: Progress?) -> Stage {
  last = progress else return :new
  if last.was_missed() { :retry } else { :review }
}

// `choice` is a position in `Question.choices`.
pub data Answer { choice: Size, stage: Stage }

pub fn Answer.is_right(self) -> Bool { @choice == 0 }
