// Compares one worker's lists with a plain model, over random steps. The model is written from
// NOTES.md, and shares no code with the server. Days count from 0.
import random
import server/scenarios { day, wait }
import ./helpers {
  answers, brings_back, change_settings, joined, moves, posted, right, sets_audience, sets_critical,
  signed_in, three_areas, withdraws, wrong,
}
import ./main { play }
import ./today

// ## The model

// What one worker knows of one lesson. Until they've answered it, its `wait` is 0, and it's `due`
// on the day that it was posted. One that has no `areas` is for everyone.
data ModelLesson {
  id: Text,
  is_critical: Bool,
  is_withdrawn: Bool = false,
  areas: List<Text> = [],
  wait: Int = 0,
  due: Int,
  first_answered_on: Int? = none,
  answered_on: Int? = none,
  is_marked: Bool = false,
  last_brought_back: Int = 0,
}

fn model_queue(lessons: [ModelLesson], my_areas: [Text], today: Int) -> List<ModelLesson> {
  mine = lessons.filter(it => {
    it.areas.is_empty() or my_areas.is_empty() or it.areas.count(id => my_areas.has(id)) > 0
  })

  days_new_id = mine.first_where(it => {
    not it.is_withdrawn and not it.is_critical and (it.first_answered_on else today) == today
  })?.id

  open = mine.filter(it => not it.is_withdrawn and it.due <= today).sorted_by(it => it.due)
  unmarked = open.filter(it => not it.is_critical and not it.is_marked)
  critical_order(open.filter(it => it.is_critical and it.due < today))
    + critical_order(open.filter(it => it.is_critical and it.due == today))
    + latest_first(ordinary_order(open.filter(it => not it.is_critical and it.is_marked)))
    + unmarked.filter(it => it.wait == 1)
    + unmarked.filter(it => it.id == days_new_id)
    + unmarked.filter(it => it.wait > 1)
    + unmarked.filter(it => it.wait == 0 and it.id != days_new_id)
}

fn critical_order(group: [ModelLesson]) -> List<ModelLesson> {
  latest_first(group.filter(it => it.wait == 1))
    + latest_first(group.filter(it => it.wait == 0))
    + latest_first(group.filter(it => it.wait > 1))
}

fn latest_first(group: [ModelLesson]) -> List<ModelLesson> {
  group.filter(it => it.is_marked).sorted_by(it => -it.last_brought_back)
    + group.filter(it => not it.is_marked)
}

fn ordinary_order(group: [ModelLesson]) -> List<ModelLesson> {
  group.filter(it => it.wait == 1)
    + group.filter(it => it.wait > 1)
    + group.filter(it => it.wait == 0)
}

fn ModelLesson.answer(edit self, is_right: Bool, today: Int) {
  longest = @wait + (if @is_critical { 7 } else { 30 })
  @wait = if is_right { min(max(2, 2 * @wait), longest) } else { 1 }
  @due = today + @wait
  @first_answered_on = @first_answered_on else today
  @answered_on = today
  @is_marked = false
}

fn ModelLesson.bring_back(edit self, today: Int) {
  @due = min(@due, if @answered_on == today { today + 1 } else { today })
  @is_marked = true
  @last_brought_back = today
}

// ## The steps

type Step =
  | post
  | withdraw
  | change_limit
  | let_days_pass
  | switch_critical
  | bring_back
  | answer
  | move_worker
  | change_audience

// Lists each kind of step as many times as it should be drawn, out of the whole.
fn steps_to_draw(has_areas: Bool, has_incidents: Bool) -> List<Step> {
  weights: [(Step, Size)] = [
    (:post, 2),
    (:withdraw, 1),
    (:change_limit, 1),
    (:let_days_pass, 3),
    (:switch_critical, 1),
    (if has_incidents { :bring_back } else { :answer }, 3),
    (:answer, 19),
    (:move_worker, if has_areas { 2 } else { 0 }),
    (:change_audience, if has_areas { 4 } else { 0 }),
  ]

  weights.flat_map(((step, weight)) => List.filled(weight, step))
}

test "over two months of random steps, every list and refusal matches the model" with scenarios {
  set_time_limit(5m)
  (seed, has_areas, has_incidents) = (each(1..=6), each(false, true), each(false, true))
  steps = steps_to_draw(has_areas, has_incidents)
  play(() => {
    var ann = joined("ann"), officer = signed_in("admin"), rng = random.new(u64(seed))
    var lessons = List<ModelLesson>(), today = 0, room = 5, next_limit = 5
    var my_areas = List<Text>()
    (pit, plant, office) = three_areas(officer)
    while today < 60 {
      queue = model_queue(lessons, my_areas, today)
      expected = queue[..min(room, queue.size)].map(it => copy it.id)
      sent = ann.send(Server.today.list())
      expect sent.to_do.map(it => copy it.posting.id) == expected
      expect sent.held_over == queue.size - expected.size
      for i, item in sent.to_do {
        expect item.is_brought_back == queue[i].is_marked
        expect item.days_overdue == if queue[i].wait == 0 { 0 } else { today - queue[i].due }
      }

      for item in sent.done {
        known = lessons.first_where(it => it.id == item.posting.id) else panic("it was posted")
        expect item.days_until_due == known.due - today
      }

      step = if lessons.size < 4 { Step.post } else { steps[rng.below(steps.size)] }
      at = rng.below(max(1, lessons.size))
      match step {
        :post => {
          is_critical = rng.below(3) == 0
          lessons.push(ModelLesson {
            id: posted(officer, "Rock", is_critical),
            is_critical,
            due: today,
          })
        }
        :withdraw if not lessons[at].is_withdrawn => {
          withdraws(officer, lessons[at].id)
          lessons[at].is_withdrawn = true
        }
        :change_limit => {
          next_limit = rng.below(5) + 1
          change_settings(officer, next_limit)
        }
        :switch_critical if not lessons[at].is_withdrawn => {
          lessons[at].is_critical = not lessons[at].is_critical
          sets_critical(officer, lessons[at].id, lessons[at].is_critical)
        }
        :bring_back => {
          expect (brings_back(officer, lessons[at].id) fails _) == lessons[at].is_withdrawn
          if not lessons[at].is_withdrawn { lessons[at].bring_back(today) }
        }
        :move_worker => {
          my_areas = [pit, plant, office].filter(_ => rng.below(2) == 0)
          moves(officer, "ann", my_areas)
        }
        :change_audience if not lessons[at].is_withdrawn => {
          ids = [pit, plant, office].filter(_ => rng.below(2) == 0)
          sets_audience(
            officer,
            lessons[at].id,
            if ids.is_empty() { :everyone } else { :areas(ids) },
          )
          lessons[at].areas = ids
        }
        :let_days_pass => {
          days = rng.below(3) + 1
          wait(day * days)
          (ann, officer, today, room) =
            (signed_in("ann"), signed_in("admin"), today + days, next_limit)
        }
        // A withdrawn lesson can't be changed, so she tries to answer it instead.
        :answer | :withdraw | :switch_critical | :change_audience => {
          is_right = rng.below(4) > 0
          is_refused = answers(ann, lessons[at].id, if is_right { right } else { wrong }) fails _
          expect is_refused == not expected.has(lessons[at].id)
          if not is_refused {
            lessons[at].answer(is_right, today)
            room -= 1
          }
        }
      }
    }
  })
}
