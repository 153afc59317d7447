# Reviews

## 9 January 2027, of 149d189
**I found no bug.** The list below is of things that the rules allow, or don't cover, but that could hurt someone. I saw each of them happen.

### What I tried
- On the built server: 300 workers and 500 lessons, with 60 callers answering at once and some sending the same answers twice. The totals were exact, and no report or list took over 20 ms. Also a visitor and a worker calling the officers' exports, odd ids, restarts with ADMIN_EMAIL set to a worker's address, and a data file cut short, which it refuses to start on.
- In scenes: two officers editing one lesson, confirming while the crew answers, a shared kiosk, a session that ends on an open screen, and a question left open overnight. Also odd names, answers and zones, and invitations that are repeated, left for ten weeks, or sent over an admin's.
- In Chromium: the longest texts at 360 pixels, a browser in another zone, double taps on "Got it", and random steps.

### For the owner to decide
Worst first. Each starts from a new board with a limit of 5.

1. **A lesson that's brought back may not reach the next shift, and the officer can't tell.** The ticket's order allows both of these. Should the latest one to be brought back go first?
   - A to F are critical. Ann gets A right on 1, 3 and 7 March, and B to F on 8 March, and is then off until the 11th. A is brought back on the 11th. Her list is B to F, which are all routine checks, and it says only that "1 more lesson is waiting".
   - A to F are ordinary, and A to E are brought back on 1 March. Ed joins on 28 August, and F is brought back that day. His list is A to E, all marked "Brought back" for incidents six months before he came, and F waits.
   - The report doesn't say who has answered since, or how many. "Reached" and "Yet to answer" only go by whether someone has ever answered.
2. **Bringing a lesson back often puts it away for longer.** Ann gets a new lesson right on 1 March. It's brought back on each of the next six days, and she gets it right each time. Her wait is then 92 days, though she has never had to remember it for more than one. Left alone, it would have been 8. The ticket asks for this. Should an early answer leave the wait as it was?
3. **An officer can read a named worker's answer off a total of any size.** You accepted this for small totals. Of 30 workers, 27 have answered a critical lesson, and an officer has its report open. One more answers. Within 3 seconds her name leaves "Yet to answer", and one wrong answer's count goes from 7 to 8. The library tells workers only that "officers see the crew's totals". Should it say more, or should the figures lag?
4. **If the server's clock was ever ahead, lessons answered meanwhile stay away, and bringing them back doesn't help.** README.md takes the clock on trust. With the clock a year ahead, Ann misses a critical lesson, and the clock is then put right. Two days later, after a restart, an officer brings it back, and that's accepted. Her list says "Nothing is due today", and her library says "Comes back in 364 days". Nobody is warned. A clock that's put back a day also takes the mine's day back, with the earlier day's list.
5. **A half-written lesson isn't put back in its form once an area has been picked or a third wrong answer added.** After a reload, or a look at Settings and then Back, every field is empty, and the Critical switch and the areas are reset. The text is quoted in one notice, from which it has to be copied a field at a time. Without either of those steps, the form is restored.
6. **A long link in a lesson runs off the officers' report.** With one of about 115 characters, the report is 1,040 pixels wide on a 390-pixel phone. The workers' screens wrap it.
