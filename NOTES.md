# Notes

## Open questions
1. **Is 5 the most urgent acuity?** SPEC.md says that a higher acuity never gives a lower priority, so here 5 is the most urgent and 1 the least. Common triage scales, such as ESI, run the other way. Confirm this before nurses use it.
2. **What are the weights and the aging period?** SPEC.md gives neither. Acuities 1 to 5 weigh 1, 2, 4, 8 and 100, and the period is 15 minutes unless it's set. A clinician should check these.
3. **Should waiting ever outrank an emergency?** The formula has no cap, so a long enough wait outranks any acuity. With weights of 1 to 5, a minor complaint would go ahead of a new emergency after an hour. The formula is kept as written, and acuity 5 weighs 100 so that this takes at least 92 periods, which is 23 hours by default.
4. **Should a new admin be able to remove an old one?** SPEC.md doesn't mention admins. Today no admin can remove another, so if an admin's password is stolen, or the admin leaves, nobody else can shut that account.
5. **Should time while the service is down count as waiting?** Today it does, and only the machine's date can measure it. So if the service starts with a date that's ahead, those who were waiting keep that much extra wait, and at 23 hours they outrank an emergency. The alternative is not to count it, which costs them the length of each outage.
6. **Will the screen or the tablets be web pages, and at what address?** The service has no page, and allows no other site's, so a browser can use it only through a proxy that serves both at one address. The alternative is a setting that lists the sites to allow.
7. **Should a full queue still take an emergency?** SPEC.md has no limit. Today the 1,001st waiting patient is refused whatever their acuity, which could happen if those who leave are never marked gone.

## Rules that must always hold
1. My priority is my acuity's weight plus my minutes waited divided by the aging period, rounded down. Waiting longer, or being rated more urgent, never lowers it. Setting the machine's date while the service runs changes nothing about my wait.
2. Patients are shown in order of priority. If mine equals someone else's, whoever arrived first goes first.
3. Being reassessed changes only my acuity. I keep my arrival time, and the time that I've waited. Nothing but a reassessment changes my acuity.
4. While I'm waiting, my ticket is shown exactly once. Once I'm in a room or gone, it isn't shown.
5. The waiting-room screen is shown only ticket numbers, and can change nothing.
6. Once I'm given a ticket, it isn't lost, and nobody else gets its number.
7. Two nurses can't both call me to a room.

## Other rules
- Ticket numbers count up from 1, and don't start again each day.
- Old tickets are kept. They hold nothing that identifies a patient, and a gone ticket no longer says which room it was in.
- Only a waiting patient can be reassessed or moved to a room. For any other, that gets 409 `not_waiting`.
- Anyone can be marked gone, even twice. It can't be undone, so a patient who comes back gets a new ticket and a new wait.
- A room is any name of 1 to 40 characters that isn't blank. Several patients may be in one.
- Arrivals at the same instant go in the order of their numbers.
- At most 1,000 patients can be waiting. A further check-in gets 409 `queue_full`.
- Waits are measured by a stopwatch, whose reading is saved every minute. It may stand still while the machine is suspended.
- At a start, the stopwatch goes on from its saved reading, plus however far the date has advanced since. So if the date was set back meanwhile, a wait loses at most the time since that reading.
- `arrived_at` is the machine's date at the check-in, right or wrong. It's only for showing, and doesn't affect the order.
- A new `AGING_MINUTES` applies to those who are already waiting.
- Nobody can sign up. A nurse who forgets their password is removed and added again, and starting with a new `ADMIN_NAME` adds another admin. The earlier one can still log in.
- While the disk is full, every change and login gets 507. The order is still shown, and goes on aging.
- A login lasts 30 days, but an account has at most 20, and a further one ends the least recently used. A screen's key lasts until it's revoked, and there can be 100.
- Each nurse or key may have 100 streams open. A further one gets 429.
- A stream ends as soon as its key is revoked or its nurse is removed, and within 30 seconds of a logout or a change of password.
- A stream may say `changed` when its view is the same, as after a reassessment that moves nobody. The event doesn't say what changed.
