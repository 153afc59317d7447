# Reviews

## 9 January 2027, of 149d189
**I found no bug.** The list below is of things that the rules allow, or don't cover, but that could hurt someone. I saw each of them happen.

### What I tried
- On the built server: 300 workers and 500 lessons, with 60 callers answering at once and some sending the same answers twice. The totals were exact, and no report or list took over 20 ms. Also a visitor and a worker calling the officers' exports, odd ids, restarts with ADMIN_EMAIL set to a worker's address, and a data file cut short, which it refuses to start on.
- In scenes: two officers editing one lesson, confirming while the crew answers, a shared kiosk, a session that ends on an open screen, and a question left open overnight. Also odd names, answers and zones, and invitations that are repeated, left for ten weeks, or sent over an admin's.
- In Chromium: the longest texts at 360 pixels, a browser in another zone, double taps on "Got it", and random steps.

### For the owner to decide
Worst first. Each starts from a new board with a limit of 5.

1. **A lesson that's brought back may not reach the next shift, and the officer can't tell.** The ticket's order allows both of these. Should the latest one to be brought back go first?
   - A to F are critical. Ann gets A right on 1, 3 and 7 March, and B to F on 8 March, and is then off until the 11th. A is brought back on the 11th. Her list is B to F, which are all routine checks, and it says only that "1 more lesson is waiting".
   - A to F are ordinary, and A to E are brought back on 1 March. Ed joins on 28 August, and F is brought back that day. His list is A to E, all marked "Brought back" for incidents six months before he came, and F waits.
   - The report doesn't say who has answered since, or how many. "Reached" and "Yet to answer" only go by whether someone has ever answered.
2. **Bringing a lesson back often puts it away for longer.** Ann gets a new lesson right on 1 March. It's brought back on each of the next six days, and she gets it right each time. Her wait is then 92 days, though she has never had to remember it for more than one. Left alone, it would have been 8. The ticket asks for this. Should an early answer leave the wait as it was?
3. **An officer can read a named worker's answer off a total of any size.** You accepted this for small totals. Of 30 workers, 27 have answered a critical lesson, and an officer has its report open. One more answers. Within 3 seconds her name leaves "Yet to answer", and one wrong answer's count goes from 7 to 8. The library tells workers only that "officers see the crew's totals". Should it say more, or should the figures lag?
4. **If the server's clock was ever ahead, lessons answered meanwhile stay away, and bringing them back doesn't help.** README.md takes the clock on trust. With the clock a year ahead, Ann misses a critical lesson, and the clock is then put right. Two days later, after a restart, an officer brings it back, and that's accepted. Her list says "Nothing is due today", and her library says "Comes back in 364 days". Nobody is warned. A clock that's put back a day also takes the mine's day back, with the earlier day's list.
5. **A half-written lesson isn't put back in its form once an area has been picked or a third wrong answer added.** After a reload, or a look at Settings and then Back, every field is empty, and the Critical switch and the areas are reset. The text is quoted in one notice, from which it has to be copied a field at a time. Without either of those steps, the form is restored.
6. **A long link in a lesson runs off the officers' report.** With one of about 115 characters, the report is 1,040 pixels wide on a 390-pixel phone. The workers' screens wrap it.

## 9 January 2027, of 3f54661
**I found no bug.** I looked where the review above didn't. The first two things below could keep a lesson from someone who needs it. I saw each of them happen.

### What I tried
- Upgrades: data saved by each of the three earlier layouts, and by all three in turn, with sessions and an invitation still open. The figures, lists and waits were kept, and older builds refused the newer data. A question that was open during an upgrade could still be answered.
- Mail: a relay that refuses one address, defers one and hangs on one among good ones, and one that's down until after a restart. The good ones all went. Also odd addresses, and invitations whose role is changed, or that are disabled and enabled.
- Two admins demoting each other at once, 150 times. One was always left.
- In Chromium: the area picker by keyboard, two officers setting one person's areas, the correction form, sorting, searching and paging the tables, and answers that look like markup. Also signing out in another tab or with no signal, and a release build on plain http with ten tabs open.
- In scenes: a year of one worker's shifts, posting again after a lost reply, and a note that's being written as the day turns over.
- I couldn't try `stet deploy docker`, out/backup or `stet release`'s `--verify`, since this machine lacks Stet's extra tools.

### For the owner to decide
Worst first. Each starts from a new board with a limit of 5.

1. **An area that's typed in full but not picked is dropped with no message.** Ann is in Pit, and Bo is in Plant. An officer writes a critical lesson, picks Plant, types "Pit", presses Tab and fills in the question. The field still shows "Pit" beside Plant, and "Post lesson" is accepted. The lesson is for Plant alone, so Ann never gets it and isn't under "Yet to answer". The only signs are the form's count of workers, and "For: Plant" on the report. Should the form take the name, or refuse it?
   - Editing a lesson, "Set work areas" and invitations do the same. With Ann in Pit, typing "Plant" and pressing Save closes the dialog, and she's still only in Pit.
   - If there's also a "North pit", typing "Pit" and pressing Enter picks North pit.
2. **As the board grows, new ordinary lessons wait for months, and so do their corrections.** NOTES.md puts them behind every returning lesson. Two lessons are posted each week, and every fourth is critical. Ann finishes her list on 14 days in every 21, and misses one answer in seven. After a year, 22 of the 79 ordinary lessons have never been on her list, and the oldest of those is 99 days old. The first lesson is then withdrawn and a replacement is posted. She's told not to rely on the old one, but 60 days later she still hasn't been given the new one, though nothing else has been posted. Officers see this only as "Reached", a report at a time. Should each list keep a place for a new lesson, or a correction go first?
3. **Officers aren't told when an invitation can't be used, and that worker is in no figure.** If the relay refuses the address with a 550, the invitation is accepted as usual, and only the server's log says that it gave up. Disabling and enabling someone who is invited ends their link too. People just says "Invited", as it does after the link has expired. With Ann joined and Flo invited ten days ago, a critical lesson that Ann has answered has reached "1 of 1", and names nobody to chase.
4. **A question, an explanation and a withdrawal's reason lose their line breaks,** though their boxes take several lines and a lesson's text keeps them. A question written as the four lines "Methane reads:", "1.0% at the face", "2.5% at the roof" and "What now?" is shown as "Methane reads: 1.0% at the face 2.5% at the roof What now?". There's no preview, and a posted question can't be edited.
5. **A withdrawn lesson's report doesn't say that it has been corrected.** It goes on offering "Post a corrected version". Using that twice, as two officers might, puts the same lesson on each list twice.
