// What a lesson is made of. A form shows the message that follows each `where`.
import ../share/topic { Topic }
import ./area { Audience }

pub type Title = Text
  where not it.is_blank() and it.char_count() <= 80, "Enter a title of up to 80 characters."

pub type Body = Text
  where not it.is_blank() and it.char_count() <= 1_000,
    "Write the lesson in up to 1,000 characters."

pub type Prompt = Text
  where not it.is_blank() and it.char_count() <= 300, "Ask a question of up to 300 characters."

pub type Choice = Text
  where not it.is_blank() and it.char_count() <= 160, "Enter an answer of up to 160 characters."

pub type WrongChoices = List<Choice> where 1 <= it.size <= 3, "Give one to three wrong answers."

pub type Explanation = Text where it.char_count() <= 500, "Keep this to 500 characters."

// The part of a lesson that anyone at the mine may read at any time.
pub data Bulletin {
  title: Title,
  body: Body,
  topic: Topic,
  is_critical: Bool,
  audience: Audience = :everyone,
}

pub data Question { prompt: Prompt, right: Choice, wrong: WrongChoices, explanation: Explanation }

pub type Reason = Text
  where not it.is_blank() and it.char_count() <= 300, "Say what's wrong, in up to 300 characters."

pub data Concern { text: Reason, raised_at: Moment }
pub data Withdrawal { reason: Reason, at: Moment }

pub data Lesson {
  bulletin: Bulletin,
  question: Question,
  author_id: Text,
  posted_at: Moment,
  withdrawal: Withdrawal? = none,
}

// The right answer is first, so a worker must never be sent these in this order.
pub fn Question.choices(self) -> List<Text> {
  claim result.size == 1 + @wrong.size and result[0] == @right
  claim every i, choice in @wrong { result[i + 1] == choice }

  var choices: List<Text> = [@right]
  for choice in @wrong { choices.push(choice) }
  choices
}

pub spec fn Question.offers(self, words: Text) -> Bool {
  words == @right or any choice in @wrong { choice == words }
}
