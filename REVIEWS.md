# Reviews

## 2027-01-07, of 4f14126

One bug was found.

### What was tried
On the built server:
- Odd acuities, numbers, bodies, room names and periods. Routes as a stranger, a screen, a nurse and a removed admin, and starts with that admin's name. Repeats with an `idempotency-key`.
- 8,000 random calls, moves, reassessments, misses, departures and undos from 12 tablets at once. No room or number was ever shown twice. A screen and a tablet that followed their streams ended up right, and were right after a period's aging. A kill lost nothing.
- 1,000 waiting with 100 streams open. A gone, an undo and a read of `/queue` took 8 ms together.
- Three earlier releases' data, a second copy on the same folder, and a folder that's linked, replaced in use or cut short.

In scenes that run the real `main`, since they need the date or the disk changed: dates that are wrong or put right around a restart, a full disk, and a ticket left for a day. A suspended machine wasn't tried.

### Bug: setting the date right just before a restart adds the correction to every wait
Input, with the default period:
1. Start on fresh data with the date 48 hours behind. Check in ticket 1 with acuity 1, and ticket 2 with acuity 2.
2. After 2 minutes 5 seconds, mark 2 gone. Set the date right while the service runs.
3. Five seconds later, stop it with SIGTERM and start it again at once.
4. Check in ticket 3 with acuity 5. Read `/queue`, undo 2, and call the next.

**The right answer:** 1 has waited 2 minutes and has priority 1. The undo brings 2 back, and the emergency, 3, is called. Rule 1 in NOTES.md says that setting the date while the service runs changes nothing about a wait. The ticket says that the ten minutes are measured as waits are, and last through a restart. The date was right both at the stop and at the start, which is what README.md asks for.

**What it did:** 1 had `minutes_waited` 2882 and priority 193, and was called ahead of the emergency. Undoing 2, who had been gone for five seconds, got `too_late`.

With a correction of one hour, 1 had waited 62 minutes, and the undo got `too_late` too. With 90 seconds in place of five, the answers were right. It also goes the other way: with the date an hour ahead and put right five seconds before a 30-minute stop, 1 had waited 2 minutes and not 32, and 2 could still be undone.

### For the owner to decide
Each of these was seen, and could hurt a patient. None is counted as a bug, since it's deliberate, named as a gap or outside the program's control.

1. **A start with the date behind can add to waits later.** A patient had waited 5 minutes when the machine came back ten days behind. Five minutes later the service was stopped, the date was put right, and it was started. They then had 14,409 minutes, and went ahead of a new emergency. README.md says only that a date that's behind loses wait, and its advice to start once the date is right leads here. A start with the date ahead does the same, as it says.
2. **A ticket that nobody marked gone outranks an emergency the next day.** After 25 hours with the service off, calling the next gave yesterday's acuity 1 and not a new acuity 5. This takes as little as 92 periods, which is 92 minutes with `AGING_MINUTES=1`.
3. **Names that look alike are different rooms.** Five patients were called at once to `Exam 1`: typed plainly, with two spaces, with a no-break space, and with U+FE0F or U+3164 at the end. A name that's only U+3164, U+2800 or U+034F is accepted too, and looks blank.
4. **A slip can cost a called patient their wait within the ten minutes.** Ticket 1 had waited an hour, was called to `A` and was marked gone. The next call to `A` succeeded, so the undo got `room_taken`. This is the first open question in NOTES.md.
5. **Moving the wrong patient to a room can't be taken back.** They need a new ticket, and lose their wait. And a called patient who gets worse can't be reassessed until they're marked as having missed the call.
6. **A full queue refuses an emergency.** With 1,000 waiting, a check-in with acuity 5 got `queue_full`.
7. **The ten minutes run on while a full disk refuses every undo.** After 11 minutes of that, the undo got `too_late`.
8. **A data file that's cut short after a crash is accepted.** After 300 check-ins and a kill, `state.1` was cut in half. The service started with 127 tickets, even with `DATA_THERE=1`, and gave out 128 again. Its log said only that it had removed 91 bytes. After a clean stop, it refused to start on a file that was cut short.
9. **Some limits follow a change of the date.** With the date set 25 hours ahead, a check-in that was retried five seconds later under the same key got a second ticket. And an undo that had got `too_late` five seconds past the ten minutes succeeded after a kill and a start with the date set back.

## 2027-01-07, second review, of cf4b6b4

Two bugs were found, one of them minor. The code hasn't changed since the review above, so its bug is still open.

### What was tried
On the built server:
- Admins' and nurses' names with accents, in other scripts and in another case. A refused password and then a good one. Whether a removed admin's key still shows its `creator`.
- Every character of Unicode 14 but the private ones in a room's name, and 6,866 pairs of names against Python's rules for case and accents. All agreed with NOTES.md.
- Retries with odd keys, after a logout, after a new password and across an upgrade. Two tablets acting on one call.
- The first release's data. Going back to three earlier releases and forward again, which lost nothing. A restored backup. A flipped bit or a missing file in the data, which were always refused.
- 201,600 old tickets: it started in 0.4 s, and a check-in or a call took under 3 ms. A screen that reconnects 500 times, a process paused for a minute, a proxy's headers, and a second server on the same port.

In scenes that run the real `main`: restarts and removals on a full disk, failing syncs, repeated missed calls, and what the order tells a screen. A real suspend wasn't tried.

### Bug 1: a removed admin comes back, above everyone, if a letter outside ASCII is in another case
Input:
1. Start on fresh data with `ADMIN_NAME=Émile` and `ADMIN_PASSWORD='old stolen password'`.
2. Restart with `ADMIN_NAME=max`. As max, remove Émile. Émile's login now gets 401.
3. Restart with `ADMIN_NAME=émile` and the old password, as from an older copy of the settings.
4. Log in as `Émile` with the old password, and send `DELETE /admins/:id` for max.

**The right answer:** the login gets 401, and max stays. Rule 10 in NOTES.md says that a removed admin's password lets nobody in, even after a restart. NOTES.md also says that a name that was used before neither brings that admin back nor makes them count as later. The two spellings are one name to this service, since either logs in to the same account. With `Zoe` and then `zoe`, the login does get 401.

**What it did:** the start gave no warning, and the login got 200. Max's try at removing Émile again got 403 `outranked`. Émile's removal of max got 204, and max's token then got 401.

The same happened with `Ольга` and then `ольга`, with `zoë` and then `ZOË`, and with `émile` when its accent was typed as one character and then as two, or the other way round. It takes whoever starts the service to give the other spelling. The very same spelling was always refused, and old tokens stayed dead.

### Bug 2 (minor): an ordinary restart says that the admin doesn't work
Input: start on fresh data with the command in README.md. Stop it, and run the same command again.

**The right answer:** no warning about the admin, who is there and works. The first release (0c3d1c8) gives none. README.md's steps for shutting out an admin rely on the log to say when a name was refused.

**What it did:** each restart logged `WARNING: no working admin has the admin's name. A member has it or once had it, so it isn't added again. To add an admin, give a new name`. That admin could log in and use an admin's routes. The words are the same as when the admin really was removed, so the log can't tell the two apart, and its advice adds an admin that nobody needs.

### For the owner to decide
Each of these was seen. None is counted as a bug, since it's deliberate, named as a gap or outside the program's control.

1. **A restored backup undoes removals.** A copy of the data folder was taken, and then an admin was removed and a screen's key revoked. On that copy, the admin's password and old token worked, and so did the key. README.md advises backups, and warns only that numbers are given again.
2. **Nobody can be shut out while the disk is full.** Removing a nurse, revoking a key and logging out each got 507, and the nurse could still read `/queue`.
3. **An answer doesn't say which call it's for.** Ticket 1 was called to `A`, marked missed and called to `B`. A late `answered` that was meant for the first call put them in `B`, and the next patient was then called to `A`. If the first nurse had taken 1 into `A`, two patients would meet there. A retry of the first call under its key also still said `A`.
4. **An emergency who has left blocks calling the next.** An acuity 5 was called and missed five times running, while others waited. That lasts until they're marked gone or rated lower.
5. **When everyone has just missed a call, only the first is tried again.** With two such patients, calls 30 seconds apart gave 1, 2, 1, 1, 1, 1.
6. **The screen can show the whole room who is an emergency.** Once somebody had waited 106 minutes, a newcomer went ahead of them with acuity 5, and with no other.
7. **A full disk widens the first review's bug.** The date was set 25 hours ahead while the disk was full, and the service was killed and started 30 minutes later. A wait of 32 minutes became 1,532, with priority 103.
8. **A suspend that stops the stopwatch stops the ten minutes too.** With the date three hours on and the stopwatch still, a patient had waited 0 minutes, and an undo succeeded.
9. **A crash forgets the last minute's use of logins.** With 20 logins, the oldest was used for 20 seconds and the service was killed. The next login ended that one, and not an idle one. After 75 seconds of use, it ended an idle one.
