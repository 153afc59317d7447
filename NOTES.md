# Notes

## Open questions
None.

## Rules that always hold
Who may do what:
- Nobody gets in without an invitation, and a visitor sees nothing.
- A **worker** reads lessons, answers their own list, sees their own results and work areas, and can tell the officers that a lesson seems wrong.
- An **officer** also posts, edits, withdraws and brings back lessons, sees the crew's totals, changes the settings and the work areas, and invites and disables workers. They can set anyone's areas, including an admin's and their own.
- An **admin** is an officer who also gives out roles, and can demote or disable any other admin.

Answers:
- A wrong answer makes the lesson due the next day. Each right one makes the wait longer than the one before, and there's no longest wait.
- Only an answer, or bringing a lesson back, moves a due date.
- Only my first answer of the day counts for each lesson, and it's never changed or removed. Nobody answers for me.
- The officers' totals are exactly the answers that workers gave. Officers have a daily list too, but their answers aren't counted.

What's kept from whom:
- Nobody else can open my results, or is told what I've opened.
- Officers see the crew's totals at once, however small, and never a result by name.
- Only officers learn who has yet to answer a lesson, or which areas someone else is in.
- I'm not shown which answer is right until I've given mine.

The day's list:
- Once anyone has answered, no setting changes what day it is, and the day never goes back.
- My list never exceeds the day's limit, counting what I've already answered. The limit wins over a lesson that's critical or brought back, which can still be read in the library.
- A lesson is **for me** if it's for everyone, if I have no area, or if we share one. Only one that's on the board, for me and due is listed, is counted as waiting or can be answered. It's left off only when the list is full.
- Overdue critical lessons come first, so no other lesson takes a place that one of them needs.
- A lesson that I had right last time never takes the place of an overdue critical one that I missed or have never answered, and a routine check never takes that of the day's new lesson.

Lessons:
- A posted lesson's question and answers never change, so its totals always mean the same thing.
- A withdrawn lesson stays withdrawn, and everyone who had opened or answered it is told why.
- Opening isn't answering. It uses none of the limit, and changes none of the officers' figures.
- Only a lesson on the board can be brought back, and that can't be undone. It never makes a due date later, and changes nobody's history and none of the officers' figures. Once it's due for me, it stays due until I answer it or it's withdrawn.

Work areas:
- Nobody is in an area that has been removed, even someone who is disabled or only invited, and no lesson on the board names one.
- No form is saved while its "Work areas" field shows text that would be ignored.

## Other rules that a user would notice
### The order of a list
A list has these groups, from the top down:
1. Overdue critical lessons that I missed last time.
2. Overdue critical lessons that I've never answered.
3. Overdue critical lessons that I had right last time.
4. Critical lessons that are due today, and that I missed last time.
5. Critical lessons that are due today, and that I've never answered.
6. Critical lessons that are due today, and that I had right last time.
7. Ordinary lessons that are marked "Brought back". The groups below have only unmarked ordinary ones.
8. Those that I missed last time.
9. **The day's new lesson.** It's the first that was posted of the ordinary lessons on the board that are for me, and that I had never answered when the day began. So no other takes its turn when I answer it, or if it's marked, but the next one does if it's withdrawn, is made critical or stops being for me.
10. **Routine checks,** which I had right last time.
11. The rest that I've never answered.

Within a group, the first of these that tells two lessons apart decides:
- A marked lesson goes ahead of an unmarked one.
- Of two that are marked, the one that was last brought back on the later day goes first. That's the day on its report.
- One that I missed goes first, then one that I had right, and then one that I've never answered. Only group 7 has more than one of these kinds.
- Of two that I've answered, the one that has been due longer goes first.
- The one that was posted first goes first.

### When a lesson is due
- The first right answer brings a lesson back in 2 days. Each one after that doubles the whole wait that I had earned, even if it was cut short, but adds at most 30 days, or 7 for a critical lesson. A wrong answer starts this again.
- A lesson that I've never answered is due at once, and is "New", with no count of days. If it's critical, it's overdue from the day after it was posted, even if I joined later, or it was made critical or became mine later.
- An officer can bring a lesson back from its report, as often as they like, and is asked to confirm. The report shows the day on which that was last done.
- A lesson that's brought back is due that day, and overdue from the next, unless it was due sooner. If I've already answered it that day, it's marked under "Done today", and my screens say that it comes back tomorrow.
- My list marks it "Brought back" until I next answer it, even if I've never answered it or I joined later.

### Days and the limit
- A day begins at a whole hour from 00:00 to 12:00 in the mine's time zone, which is 00:00 in UTC until an officer sets them. When the clocks change, it begins the first time that they reach or pass that hour. The hours before it belong to the day before, for every list, limit, date and week.
- Once anyone has answered, a new zone or hour is refused while it would make it a different day, and the officer is told when to try again. If both are saved together, they're judged together. A move of a whole day or more takes two changes.
- A new zone or hour doesn't change the day that a lesson was posted, brought back or withdrawn, or a note was sent. The exception is one that changes what day it is before anyone has answered, which dates them all afresh.
- The limit is from 1 to 20, and starts at 5. A new limit applies from the next day.

### Lessons and notes
- Two texts **read the same** if they differ only in capitals, the kind or number of spaces between words, or characters that don't show. No two of a question's answers may.
- A lesson's text, its question and explanation, a withdrawal's reason and a note to the officers keep their lines wherever they're shown.
- The answers are shuffled each day. A lesson that was right last time is asked before its text is shown again.
- The first time that I open a lesson, from my list or in the library, its text and question are shown only once the opening has been saved. If that fails, I can try again. Seeing only the title isn't an opening, and nor is one from before the app recorded them.
- An officer can edit a lesson's title, text, topic, critical mark and areas.
- Withdrawing a lesson takes a reason, which is shown above the list of everyone who had opened or answered it, until they acknowledge it. It frees the lesson's place on a list, unless it was already answered that day. Its answers leave the overview, and stay in its own report.
- A corrected version of a withdrawn lesson is a new lesson to everyone whom it's for, and its form starts with the same areas.
- A person can have one open note to the officers about each lesson. It ends when an officer closes it or withdraws the lesson. Officers see the sender's email address beside their name, since anyone can change their name to anything. The box where a note is written says so.

### The officers' figures
- They cover this week and the seven before it, from Monday, whatever areas the workers are in. "Reached" is for all time, and both of its numbers count only the current workers whom the lesson is for now.
- The report of a critical lesson on the board names those of them who have never answered it, in order of name, with their email addresses. The overview lists each such lesson that has any, with how many, oldest first.
- A lesson is **being forgotten** if, of the answers from workers who had it right the time before, at least 3 and at least a quarter were wrong.
- A lesson **looks faulty** if, on first reading, at least 3 workers chose one wrong answer, and more than chose the right one.
- The overview lists forgotten lessons with the critical ones first, and the five commonest wrong answers that were given more than once.

### Work areas
- An area's name has 1 to 40 characters, some of which show. It can't read the same as another's, or as "Everyone", "No area" or "Removed area", though an area that already has one of those names keeps it until it's renamed.
- If an area can't be removed, the officer is told how many people are in it, and how many lessons on the board name it.
- A removed area's name isn't kept. A withdrawn lesson that named it shows "Removed area". So does a form on which it's chosen, which is refused until the officer takes it off.
- A form with anything but spaces left in its "Work areas" field is refused at that field, and keeps all that was written. An area whose name reads the same as what's typed is offered first, so Enter picks it. One that's already chosen isn't offered.
- Inviting someone again replaces their name, role and areas. Canceling an invitation takes them out of their areas.
- A change of areas applies at once. If I've answered a lesson today and it stops being for me, it stays on show with its verdict and still uses the limit, but no screen says when it comes back.
- The library has every lesson on the board, with my history of each. Those that aren't for me come last, under "For other areas", and aren't counted in Known, Missed or To come.
