# Notes

## Open questions
The brief leaves these open. Each has the answer that the app gives today.

- **May officers see one worker's results?** Not by name. They see the crew's totals, and the last day on which each person answered. People answer honestly when a miss can't be held against them. But a total can be one person's, on a crew of any size: for eight weeks, "Right on first reading" for an old lesson is just the newest hire's answer. An officer could also watch the totals as someone answers, or see, on a board with few lessons, who had something to answer the next day. The alternative is to hide any figure that has fewer than about five answers, and to update them daily, which would be slower to show a faulty lesson.
- **When does a night shift's day begin?** At midnight, like everyone's. So a worker who misses a lesson at 23:59 is asked it again a minute later, with a new list, and the verdict that they were reading goes. The alternative is a setting for the hour at which the day turns.
- **Is a critical lesson that someone has never answered "overdue"?** No, it's new. It comes after their critical lessons that are overdue or due today, and before every ordinary one. So with 20 critical lessons and a limit of 5, someone who is back from four weeks' leave first meets a new one on their fifth day. The alternative is to count it as overdue from the day after it's posted.
- **Should marking a lesson critical bring it back sooner?** Not until its next answer, and a long wait isn't shortened even then. The alternative is to make it due for everyone at once.
- **Who is told of a withdrawal?** Only those who answered the lesson, and not someone who just read it. The alternative is to tell the whole crew.
- **May a worker take another's name?** Yes, since two people can share one. A note to the officers shows only the name, so it can seem to be from someone else. The alternative is to show the email address too, or to let only officers change names.
- **Should a critical lesson get past a full list?** No. The limit wins, so one that's posted after a worker has filled their day waits for their next list. They can read it at once in the library.
- **Is there a longest wait?** No, since every right answer has to lengthen it. Long waits grow slowly instead.

## Rules that always hold
Who may do what:
- Nobody gets in without an invitation, and a visitor sees nothing.
- A **worker** reads lessons, answers their own list, sees their own results, and can tell the officers that a lesson seems wrong.
- An **officer** also posts, edits and withdraws lessons, sees the crew's totals, sets the daily limit and the time zone, and invites and disables workers.
- An **admin** is an officer who also gives out roles.

Answers:
- A wrong answer makes the lesson due the next day.
- Each right answer makes the wait longer than the one before.
- Only my first answer of the day counts for each lesson, and it's never changed or removed.
- Nobody answers for me, and nobody else can open my results.
- I'm not shown which answer is right until I've given mine.

The day's list:
- Once anyone has answered, only the mine's midnight starts a new day.
- My list never exceeds the day's limit, counting what I've already answered.
- Overdue critical lessons come first, so no other lesson takes a place that one of them needs.
- A lesson doesn't come back before it's due, and a lesson that's due is left off only when the list is full.

Lessons:
- A posted lesson's question and answers never change, so its totals always mean the same thing.
- A withdrawn lesson is on nobody's list to answer, takes no more answers, and stays withdrawn.
- The officers' totals are exactly the answers that workers gave.

## Other rules that a user would notice
- The first right answer brings a lesson back in 2 days. Each one after that doubles the wait, but adds at most 30 days, or 7 for a critical lesson. A wrong answer starts this again.
- After the critical lessons, a list has those missed last time, then other returning ones, then new ones. Within each group, the one that has waited longest is first.
- A day runs from midnight to midnight in the mine's time zone, which is UTC until an officer sets it. Once anyone has answered, a new zone is refused at the hours when it has a different date, and the officer is told when to try again. Between two zones that never share a date, that takes two changes.
- The limit is from 1 to 20, and starts at 5. A new limit applies from the next day.
- A question's answers have to differ in more than capitals, the kind or number of spaces between words, or characters that don't show.
- The answers are shuffled each day. A lesson that was right last time is asked before its text is shown again.
- Officers have a daily list too, but their answers aren't in the totals.
- The officers' figures cover this week and the seven before it, from Monday. "Reached" is for all time, and counts only current workers.
- A lesson is **being forgotten** if, of the answers from workers who had it right the time before, at least 3 and at least a quarter were wrong.
- A lesson **looks faulty** if, on first reading, at least 3 workers chose one wrong answer, and more than chose the right one.
- The overview lists forgotten lessons with the critical ones first, and the five commonest wrong answers that were given more than once.
- Withdrawing a lesson takes a reason. It frees the lesson's place on a list, unless it was already answered that day. Its answers leave the overview, and stay in its own report.
- Everyone who had answered a withdrawn lesson is shown the reason above their list, until they acknowledge it.
- An officer can edit a lesson's title, text, topic and critical mark. That moves nobody's due date. A corrected version of a withdrawn lesson is a new lesson to everyone.
- A person can have one open note to the officers about each lesson. It shows their name, and ends when an officer closes it or withdraws the lesson.
