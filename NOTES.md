# Notes

## Open questions
None.

## Rules that must always hold
1. My priority is my acuity's weight plus my minutes waited divided by the aging period, rounded down. Waiting longer, or being rated more urgent, never lowers it. Setting the machine's date while the service runs changes nothing about my wait, even if it's stopped straight afterwards.
2. Patients are shown in order of priority. If mine equals someone else's, whoever arrived first goes first.
3. Being reassessed changes only my acuity. I keep my arrival time, and the time that I've waited. Nothing but a reassessment changes my acuity.
4. While I'm waiting or called, the screen shows my number exactly once. Once I'm in a room or gone, it isn't shown.
5. The waiting-room screen is shown only ticket numbers, and can change nothing.
6. Once I'm given a ticket, it isn't lost, and nobody else gets its number.
7. Nobody is ever sent to a room that's taken, and I'm never called to two rooms at once.
8. No room's name is newly saved with a space at an end, or with a control character, an invisible formatting character, or a line or paragraph separator (Unicode's categories Cc, Cf, Zl and Zp).
9. I can be removed as an admin only by an admin who was added after me, so there is always an admin.
10. Once an admin is removed, neither their password nor their old tokens let anyone in, even after a restart. No start with any spelling of their name lets them in again.
11. However many calls I miss, I keep my arrival time and all of my wait. A missed call and an undo of being marked gone are the only ways back into the queue.
12. If I'm brought back, I have the number, acuity, arrival time, wait and missed calls that I'd have had without the slip.
13. Bringing me back changes nobody else's ticket.
14. An answer or a miss that names a room never ends my call to another room.

## Other rules
- A priority has no cap, so a long enough wait outranks any acuity. Going ahead of a new emergency takes at least 92 periods, which is 23 hours by default.
- Ticket numbers count up from 1, and don't start again each day.
- Old tickets are kept. They hold nothing that identifies a patient, and a gone ticket no longer shows which room it was in. That name stays in the data, where it was kept for an undo.
- Only a waiting patient can be called, reassessed or moved to a room. For any other, that gets 409 `not_waiting`.
- A call never runs out. It lasts until it's answered or missed, or the patient is marked gone.
- A call whose `number` is null calls the next, as if it had none.
- Only a called patient can be marked answered or missed. For any other, that gets 409 `not_called`.
- An answer or a miss needs no body, and a null `room` is the same as none. A malformed body, an unknown field or a name that a call would refuse gets 400.
- For five minutes after a patient's latest missed call, calling the next passes over them, unless their acuity is 5 at the time of that call. If everyone would be passed over, it calls the first in the order. The five minutes go by the same stopwatch as waits.
- A refusal changes nothing. Where several apply, the first of these is given: 400, 404, `not_waiting`, `not_called`, `wrong_room`, `not_gone`, `too_late`, `room_taken`, `nobody_waiting`, `queue_full`.
- Anyone can be marked gone, even twice. For ten minutes that can be undone, which puts them back as they were: waiting, called to their room, or in it. After that, a patient who comes back gets a new ticket and a new wait.
- The ten minutes go by the same stopwatch as waits. Marking a gone patient gone doesn't start them again, but marking one who was brought back does.
- An undo gets 409 `not_gone` for a patient who isn't gone, and 409 `too_late` for one who has been gone for ten minutes or more, or whom an earlier release marked gone.
- The time while a patient was gone counts as waiting, and a called one gets back their call's place on the screen. An undo isn't a missed call, and neither starts nor ends the five minutes after one.
- A room's name with a character from those four categories gets 400, even if it's at an end. Any other loses the spaces of every kind at its ends, and then gets 400 unless 1 to 40 characters are left.
- A room's name that an earlier release saved is shown as it was saved, even after an undo.
- A room is taken while a patient is called to it or in it. Calling, moving or bringing anyone back to it gets 409 `room_taken`, even if an earlier release had let them share it.
- Names are one room if they differ only in letter case, in spaces at their ends, or in whether an accented letter was typed as one character or two. Case follows Unicode's default rules, so ß is SS, but Turkish ı isn't I. Any other difference makes another room, even a hidden character in an old name.
- Arrivals at the same instant go in the order of their numbers.
- At most 1,000 patients can be waiting or called. A further check-in, or an undo that would add to them, gets 409 `queue_full`, whatever the acuity.
- Waits are measured by a stopwatch, whose reading is saved every minute, within a second of the date being set, and at a clean stop. It may stand still while the machine is suspended.
- Time while the service is down counts as waiting. At a start, the stopwatch goes on from its saved reading, plus however far the date has advanced since. So if the date was set back meanwhile, a wait loses at most the time since that reading.
- `arrived_at` is the machine's date at the check-in, right or wrong. It's only for showing, and doesn't affect the order.
- A new `AGING_MINUTES` applies to those who are already waiting.
- Nobody can sign up. A nurse who forgets their password is removed and added again.
- Starting with a new `ADMIN_NAME` adds another admin, and the earlier ones can log in until they're removed. A name that was used before neither brings that admin back nor makes them count as later.
- An `ADMIN_NAME` counts as used if it logs in to an admin's account or once did, or differs from their name only in the case of A to Z. Letter case doesn't count, nor whether an accent was typed as one character or two. But `Emile` isn't `Émile`, and unlike in a room's name, ß isn't ss.
- Rule 10 goes by the data that the service has. README.md gives its limits, for a restored backup and for admins whom an earlier release removed.
- Admins are listed by name, ignoring case. Letters go in Unicode's order, so é comes after z.
- A login's reply has the `role` 1 for every admin, and 0 for a nurse.
- Removing oneself or a later admin gets 403, and an id that isn't an admin's gets 404. `/nurses` neither lists nor removes an admin.
- Admins from a release that had no `/admins` count as added at the same time. None can remove another, and any newer one can remove them.
- The nurses, keys and tickets that a removed admin made all stay. Their name can be given to a nurse, which is a new account.
- While the disk is full, every change and login gets 507. The order is still shown, and goes on aging.
- A login lasts 30 days, but an account has at most 20, and a further one ends the least recently used. A screen's key lasts until it's revoked, and there can be 100.
- A screen key's label is listed as it was sent, even with hidden characters or spaces at its ends.
- Each nurse or key may have 100 streams open. A further one gets 429.
- A stream ends as soon as its key is revoked or its nurse or admin is removed, and within 30 seconds of a logout or a change of password.
- A stream may say `changed` when its view is the same, as after a reassessment that moves nobody. The event doesn't say what changed.
