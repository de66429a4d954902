# Walk-in triage queue

An HTTP service that orders a clinic's walk-in patients, and keeps the waiting-room screen and the nurses' tablets up to date as the order changes.

    priority = the acuity's weight + minutes waited / aging period, rounded down

**Acuity 5 is the most urgent.** Acuities 1 to 5 weigh 1, 2, 4, 8 and 100. The highest priority goes first, and a tie goes to the earlier arrival.

## Running it

    stet build
    ADMIN_NAME=admin ADMIN_PASSWORD='a long password' tmp/main

| Setting | Default | Meaning |
|-|-|-|
| `ADMIN_NAME`, `ADMIN_PASSWORD` | | An admin to add, unless that name has been used before |
| `AGING_MINUTES` | 15 | The aging period |
| `HOST`, `PORT` | 127.0.0.1, 8080 | Where it listens |
| `HOSTS` | | The host names that it answers to, once it's deployed |
| `DATA` | data | The folder for its data |
| `DATA_THERE` | | Set it to 1 after the first start. If the data is missing, it then refuses to start, and doesn't give out ticket 1 again |

Time while the service is down counts as waiting, and only the machine's date can say how long that was. So start it once the date is right:
- If the date is ahead at a start, everyone who was waiting gains that much wait, and keeps it when the date is put right. With 23 hours or more, they can go ahead of a new emergency at the default period.
- If it's behind, they lose that much, but no more than the downtime and the time since the stopwatch was last saved, which is normally under a minute.

Log in, and put the reply's `token` in `TOKEN`. Then check a patient in, reassess them, and make a key for the screen:

    curl 127.0.0.1:8080/login --json '{"name": "admin", "password": "a long password"}'
    curl 127.0.0.1:8080/tickets --oauth2-bearer "$TOKEN" --json '{"acuity": 2}'
    curl -X PUT 127.0.0.1:8080/tickets/1/acuity --oauth2-bearer "$TOKEN" --json '{"acuity": 4}'
    curl 127.0.0.1:8080/screen-keys --oauth2-bearer "$TOKEN" --json '{"label": "lobby", "password": "a long password"}'

Put that reply's `key`, which is shown only once, in `KEY`, and read the order and watch for changes as the screen does:

    curl 127.0.0.1:8080/screen --oauth2-bearer "$KEY"
    curl -N 127.0.0.1:8080/screen/events --oauth2-bearer "$KEY"

## Shutting out an admin

If an admin leaves, or their password is stolen:

1. Restart the service with a new `ADMIN_PASSWORD`, and an `ADMIN_NAME` that no admin has ever had and no nurse has.
2. Log in as the new admin, and find the old one's `id` in `GET /admins`. If you can't, the name or the password was refused and the service started without them. Its log says why.
3. Send `DELETE /admins/:id`. Their password, tokens and streams stop working. Do this before the next steps, or they could undo them.
4. Look through `GET /nurses`, since the nurses that they added stay. Remove any that you don't know. They could also have replaced a nurse with one of the same name, so remove and add again anyone whose own password doesn't work, or who still has one that the old admin knew.
5. Look through `GET /screen-keys`, since their keys stay too. Revoke each one whose `creator` is the old admin's `id`, and give those screens new keys. Don't go by the `label`, which can be anything.
6. Have a nurse check `GET /queue` against the waiting room, since their changes to tickets stay.

## Routes

Tokens and keys are sent as bearer tokens. An admin may do all that a nurse may, and a nurse all that a screen may.

| Route | Who | Body | What it does |
|-|-|-|-|
| `GET /screen` | screen | | The order, as `{"waiting":[3,1,2]}` |
| `GET /queue` | nurse | | The same order, with each patient's `number`, `acuity`, `arrived_at`, `minutes_waited` and `priority` |
| `GET /screen/events` | screen | | Says when to read `/screen` again |
| `GET /queue/events` | nurse | | Says when to read `/queue` again |
| `POST /tickets` | nurse | `acuity` | Checks a patient in |
| `GET /tickets/:number` | nurse | | A ticket's `number`, `acuity`, `arrived_at`, `status` (`waiting`, `in_room` or `gone`) and any `room`. The writes to tickets reply with this too |
| `PUT /tickets/:number/acuity` | nurse | `acuity` | Reassesses a waiting patient |
| `POST /tickets/:number/room` | nurse | `room` | Moves a waiting patient to a room. NOTES.md says which names are refused |
| `POST /tickets/:number/gone` | nurse | | Marks a patient gone |
| `POST /login` | anyone | `name`, `password` | Gives a `token` |
| `POST /logout` | nurse | | Ends that token |
| `POST /password` | nurse | `password`, `new_password` | Ends their tokens, and gives a new one |
| `POST /nurses` | admin | `name`, `password` | Adds a nurse |
| `GET /nurses`, `DELETE /nurses/:id` | admin | | Lists nurses, or removes one |
| `GET /admins` | admin | | Each admin's `id` and `name`, in order of name |
| `DELETE /admins/:id` | admin | | Removes an admin who was added before the caller |
| `POST /screen-keys` | admin | `label`, the admin's `password` | Makes a screen's key |
| `GET /screen-keys`, `DELETE /screen-keys/:id` | admin | | Lists keys, or revokes one |
| `GET /healthz` | anyone | | Answers 200 while it's serving |

A stream sends a server-sent event named `changed` when it opens, and whenever its view may have changed. Read the view again at each one, and open another stream if it ends. A change that comes from waiting alone is announced within about a second. A browser's `EventSource` can't send a bearer token, so a page reads the stream with `fetch`. That page has to come from the same address as the service, through a proxy. No other site is allowed.

Send an `idempotency-key` header with a check-in, and a retry by the same nurse within a day won't give a second ticket. A refusal looks like `{"error":"not_waiting","message":"…"}`.

## What's proved

**The order**
- Priority follows the formula. Waiting never lowers it, and a higher acuity raises it.
- Both views list every waiting ticket exactly once, and no other, by priority and then by who began to wait first. Each goes by the stopwatch as it's asked for, never by the date, and by the one aging period that the server holds.
- Whatever the clock does, nobody is passed over by a patient who was checked in later and is no more urgent.
- Going by the stopwatch, from when both patients are there:
  - Nobody is passed over by an acuity 2 who came a period after them, or by an acuity 3 or 4 who came seven periods after them.
  - An acuity 5 goes ahead of everyone less urgent who has waited under 92 periods.
- Whatever the date is at a start, the time that's worked out for the stopwatch isn't before its saved reading, or before anybody's wait began.

**Tickets**
- A check-in gets the next number, which is always unused, and the acuity that was sent. Its wait begins at the time of the request, or together with the newest waiting patient's if that began later. The queue refuses it only if 1,000 are waiting.
- Reassessing a waiting patient sets the acuity that was sent, and leaves them waiting. Moving a waiting patient sets the room that was sent, less the spaces at its ends, and anyone can be marked gone. None of these touches another ticket.
- Checking in, moving and marking gone change nobody's acuity, and only its own route reassesses.
- Only their own routes check a patient in, move them or mark them gone. Saving the stopwatch's reading changes no ticket.
- The view of one ticket has its stored number, acuity, arrival time, status and room.
- These hold for every route, including any that's added later, and are also checked at each change:
  - No ticket is removed, and its arrival time and the start of its wait never change.
  - An acuity doesn't change as its patient leaves the queue, or afterward.
  - A patient who is in a room or gone is never put back in the queue, or in another room.
  - A room's name that's newly saved has no control character, invisible formatting character or line or paragraph separator, and no space at an end. Which characters those are is only tested.

**Screens and streams**
- The screen's view depends on nothing but the order of the ticket numbers, and neither of the screen's routes can write.
- A stream watches a count of changes and a count of time waited. The first rises at every change to a ticket. With the same tickets, the second is the same at two moments only if the stream's view is.

**Admins**
- A new admin is given a higher rank than every account that's there at that start.
- Only `DELETE /nurses/:id` and `DELETE /admins/:id` remove an account. The first never succeeds for an admin's id, and the second only does for one.
- No code changes a rank, or gets around the library's rule that an account is removed only by one of a higher rank. That rule itself is only tested.

**Where the proofs stop**
- They take the library's word for how rows are stored, and don't cover HTTP, JSON or signing in. They're about the requests that finish, so they don't rule out a panic.
- Which route may do what is proved of the four ways that src/state.stet has to change a ticket. A fifth could change a waiting patient's acuity, or take them out of the queue, unless it had claims of its own.
- The rules about unused numbers and about the clock are proved from an empty store, one change at a time. They aren't checked on a data folder that something else has edited, or that an earlier release wrote. After a backup is restored, the numbers given since it was taken are given again.

## What's only tested

- The exact weights, and that `AGING_MINUTES` becomes the aging period.
- That the stopwatch starts from the time that's worked out and then keeps time, that its reading is saved, and that time while the service is down is counted, by a right date or a wrong one.
- That a room's name gets 400 if it breaks the rules in NOTES.md, that any other is taken, and that the names in an earlier release's data are shown unchanged.
- That each ticket route replies with the view of the ticket that it names.
- Who may use each route, that no other route takes a screen's key, and that no other site's page is allowed.
- That an admin can remove just those who were added before them, including an earlier release's, so there's always an admin. Also the order that they're listed in.
- That a removed admin's password and tokens let nobody in, through races, crashes and starts with their old name, and that what they made stays.
- That no reply or refusal tells a screen or a stranger an acuity, a room or whether a patient was seen. A screen can tell when a ticket has changed, and the order itself hints at who is more urgent.
- That streams send an event when their counts change, end when a key is revoked or a nurse or an admin is removed or logs out, and close cleanly when the service stops.
- That tickets and the changes to them survive crashes, power failures and a full disk, and that nurses can act at the same time.
- How long a login lasts, and the limits on logins, keys and streams.
- That a screen and a tablet which follow their streams show what a plain model does, through generated requests, restarts and changes of the date.
