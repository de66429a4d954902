# Notes

## Open questions
None.

## Rules that must always hold
1. My priority is my acuity's weight plus my minutes waited divided by the aging period, rounded down. Waiting longer, or being rated more urgent, never lowers it. Setting the machine's date while the service runs changes nothing about my wait, even if it's stopped straight afterwards.
2. Patients are shown in order of priority. If mine equals someone else's, whoever arrived first goes first.
3. Being reassessed changes only my acuity. I keep my arrival time, and the time that I've waited. Nothing but a reassessment changes my acuity.
4. While I'm waiting or called, the screen shows my number exactly once. Once I'm in a room or gone, it isn't shown.
5. The waiting-room screen is shown only ticket numbers, and can change nothing.
6. Once I'm given a ticket, it isn't lost, and nobody else gets its number.
7. Nobody is ever sent to a room that's taken, and I'm never called to two rooms at once.
8. No room's name is newly saved with a space at an end, or with a control character, an invisible formatting character, or a line or paragraph separator (Unicode's categories Cc, Cf, Zl and Zp).
9. I can be removed as an admin only by an admin who was added after me, so there is always an admin.
10. Once an admin is removed, neither their password nor their old tokens let anyone in, even after a restart. No start with any spelling of their name lets them in again. README.md gives the limits of this, for a restored backup and for admins whom an earlier release removed.
11. However many calls I miss, I keep my arrival time and all of my wait. A missed call and an undo of being marked gone are the only ways back into the queue.
12. If I'm brought back, I have the number, acuity, arrival time, wait and missed calls that I'd have had without the slip. Nobody else's ticket changes.
13. An answer or a miss that names a room never ends my call to another room.

## Other rules
Tickets and calls:
- Ticket numbers count up from 1, and don't start again each day. Arrivals at the same instant go in the order of their numbers.
- `arrived_at` is the machine's date at the check-in, right or wrong. It's only for showing, and doesn't affect the order.
- A ticket holds nothing that identifies a patient. A gone one doesn't show which room it was in, though that name stays in the data.
- A call never runs out. It lasts until it's answered or missed, or the patient is marked gone.
- Anyone can be marked gone, even twice. That doesn't start the ten minutes again, unless they were brought back in between.
- An undo gives a called patient back their call's place on the screen. It neither starts nor ends the five minutes after a missed call.

Refusals:
- A null in an optional field is the same as leaving it out, and an answer or a miss needs no body. A malformed body or an unknown field gets 400.
- Calling, reassessing or moving a patient who isn't waiting gets 409 `not_waiting`. An answer or a miss for one who isn't called gets 409 `not_called`.
- Where several refusals apply, the first of these is given: 400, 404, `not_waiting`, `not_called`, `wrong_room`, `not_gone`, `too_late`, `room_taken`, `nobody_waiting`, `queue_full`.
- While the disk is full, every change and login gets 507. The order is still shown, and goes on aging.

Room names:
- In any request, a name with a character from rule 8's four categories gets 400, even if it's at an end. Any other loses the spaces of every kind at its ends, and then gets 400 unless 1 to 40 characters are left.
- Names are one room if they differ only in letter case, in spaces at their ends, or in whether an accented letter was typed as one character or two. Case follows Unicode's default rules, so ß is SS, but Turkish ı isn't I. Any other difference makes another room, even a hidden character in an old name.

Accounts, keys and streams:
- Nobody can sign up. A nurse who forgets their password is removed and added again.
- An `ADMIN_NAME` counts as used if it logs in to an admin's account or once did, or differs from their name only in the case of A to Z. A start with it doesn't make that admin count as later. A login ignores letter case, and whether an accent was typed as one character or two. But `Emile` isn't `Émile`, and unlike in a room's name, ß isn't ss.
- A removed admin's name can be given to a nurse, which is a new account.
- The list of admins ignores case, and its letters go in Unicode's order, so é comes after z.
- An admin who tries to remove themselves or a later admin gets 403, and an id that isn't an admin's gets 404. `/nurses` neither lists nor removes an admin.
- A login's reply has the `role` 1 for every admin, and 0 for a nurse.
- A login lasts 30 days, but an account has at most 20, and a further one ends the least recently used.
- A screen's key lasts until it's revoked, and there can be 100. Its label is listed as it was sent, even with hidden characters or spaces at its ends.
- Each nurse or key may have 100 streams open. A further one gets 429.
- A stream ends as soon as its key is revoked or its nurse or admin is removed, and within 30 seconds of a logout or a change of password.
