# Reviews

## 2027-01-07, of 4f14126

One bug was found.

### What was tried
On the built server:
- Odd acuities, numbers, bodies, room names and periods. Routes as a stranger, a screen, a nurse and a removed admin, and starts with that admin's name. Repeats with an `idempotency-key`.
- 8,000 random calls, moves, reassessments, misses, departures and undos from 12 tablets at once. No room or number was ever shown twice. A screen and a tablet that followed their streams ended up right, and were right after a period's aging. A kill lost nothing.
- 1,000 waiting with 100 streams open. A gone, an undo and a read of `/queue` took 8 ms together.
- Three earlier releases' data, a second copy on the same folder, and a folder that's linked, replaced in use or cut short.

In scenes that run the real `main`, since they need the date or the disk changed: dates that are wrong or put right around a restart, a full disk, and a ticket left for a day. A suspended machine wasn't tried.

### Bug: setting the date right just before a restart adds the correction to every wait
Input, with the default period:
1. Start on fresh data with the date 48 hours behind. Check in ticket 1 with acuity 1, and ticket 2 with acuity 2.
2. After 2 minutes 5 seconds, mark 2 gone. Set the date right while the service runs.
3. Five seconds later, stop it with SIGTERM and start it again at once.
4. Check in ticket 3 with acuity 5. Read `/queue`, undo 2, and call the next.

**The right answer:** 1 has waited 2 minutes and has priority 1. The undo brings 2 back, and the emergency, 3, is called. Rule 1 in NOTES.md says that setting the date while the service runs changes nothing about a wait. The ticket says that the ten minutes are measured as waits are, and last through a restart. The date was right both at the stop and at the start, which is what README.md asks for.

**What it did:** 1 had `minutes_waited` 2882 and priority 193, and was called ahead of the emergency. Undoing 2, who had been gone for five seconds, got `too_late`.

With a correction of one hour, 1 had waited 62 minutes, and the undo got `too_late` too. With 90 seconds in place of five, the answers were right. It also goes the other way: with the date an hour ahead and put right five seconds before a 30-minute stop, 1 had waited 2 minutes and not 32, and 2 could still be undone.

### For the owner to decide
Each of these was seen, and could hurt a patient. None is counted as a bug, since it's deliberate, named as a gap or outside the program's control.

1. **A start with the date behind can add to waits later.** A patient had waited 5 minutes when the machine came back ten days behind. Five minutes later the service was stopped, the date was put right, and it was started. They then had 14,409 minutes, and went ahead of a new emergency. README.md says only that a date that's behind loses wait, and its advice to start once the date is right leads here. A start with the date ahead does the same, as it says.
2. **A ticket that nobody marked gone outranks an emergency the next day.** After 25 hours with the service off, calling the next gave yesterday's acuity 1 and not a new acuity 5. This takes as little as 92 periods, which is 92 minutes with `AGING_MINUTES=1`.
3. **Names that look alike are different rooms.** Five patients were called at once to `Exam 1`: typed plainly, with two spaces, with a no-break space, and with U+FE0F or U+3164 at the end. A name that's only U+3164, U+2800 or U+034F is accepted too, and looks blank.
4. **A slip can cost a called patient their wait within the ten minutes.** Ticket 1 had waited an hour, was called to `A` and was marked gone. The next call to `A` succeeded, so the undo got `room_taken`. This is the first open question in NOTES.md.
5. **Moving the wrong patient to a room can't be taken back.** They need a new ticket, and lose their wait. And a called patient who gets worse can't be reassessed until they're marked as having missed the call.
6. **A full queue refuses an emergency.** With 1,000 waiting, a check-in with acuity 5 got `queue_full`.
7. **The ten minutes run on while a full disk refuses every undo.** After 11 minutes of that, the undo got `too_late`.
8. **A data file that's cut short after a crash is accepted.** After 300 check-ins and a kill, `state.1` was cut in half. The service started with 127 tickets, even with `DATA_THERE=1`, and gave out 128 again. Its log said only that it had removed 91 bytes. After a clean stop, it refused to start on a file that was cut short.
9. **Some limits follow a change of the date.** With the date set 25 hours ahead, a check-in that was retried five seconds later under the same key got a second ticket. And an undo that had got `too_late` five seconds past the ten minutes succeeded after a kill and a start with the date set back.
