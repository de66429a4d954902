# Walk-in triage queue

This is an HTTP service that decides whom a walk-in clinic sees next. A nurse gives each arriving patient a ticket number and an acuity from 1 to 5, and later calls them to a room. The nurses' tablets and the waiting-room screen are kept up to date as the order changes, and the screen shows only ticket numbers.

The patient with the highest priority goes first, and a tie goes to the earlier arrival. A priority rises with waiting, so that a minor complaint still gets its turn:

    priority = the acuity's weight + minutes waited / aging period, rounded down

**Acuity 5 is the most urgent.** Acuities 1 to 5 weigh 1, 2, 4, 8 and 100, and the aging period is 15 minutes by default. A priority has no cap, so a wait of 92 periods or more, which is 23 hours by default, can outrank a new emergency. A patient who is reassessed keeps the time that they've waited.

## A first visit

This example takes a patient from the door to being seen and gone. It needs `stet`, `curl` and `jq`. Paste it into a shell in the project's folder.

```sh
# Start the service on fresh data, with a first admin, and wait until it answers.
stet build
DATA=$(mktemp -d) ADMIN_NAME=admin ADMIN_PASSWORD='a long password' tmp/main >example.log 2>&1 &
URL=http://127.0.0.1:8080
curl -s -o /dev/null --retry 5 --retry-connrefused $URL/healthz

# The admin adds the nurse ann and makes a key for the screen. Then ann logs in.
ADMIN=$(curl -s $URL/login --json '{"name": "admin", "password": "a long password"}' | jq -r .token)
curl -s $URL/nurses --oauth2-bearer "$ADMIN" \
  --json '{"name": "ann", "password": "another password"}' | jq -c .
KEY=$(curl -s $URL/screen-keys --oauth2-bearer "$ADMIN" \
  --json '{"label": "lobby", "password": "a long password"}' | jq -r .key)
ANN=$(curl -s $URL/login --json '{"name": "ann", "password": "another password"}' | jq -r .token)

# Two patients check in. The second is more urgent: {"waiting":[2,1],"called":[]}
curl -s $URL/tickets --oauth2-bearer "$ANN" --json '{"acuity": 2}' | jq -c .
curl -s $URL/tickets --oauth2-bearer "$ANN" --json '{"acuity": 4}' | jq -c .
curl -s $URL/screen --oauth2-bearer "$KEY" | jq -c .

# Ann calls the next to room A: {"waiting":[1],"called":[2]}
curl -s $URL/calls --oauth2-bearer "$ANN" --json '{"room": "A"}' | jq -c .
curl -s $URL/screen --oauth2-bearer "$KEY" | jq -c .

# The patient comes in, is seen and leaves: {"waiting":[1],"called":[]}
curl -s $URL/tickets/2/answered --oauth2-bearer "$ANN" --json '{"room": "A"}' | jq -c .
curl -s -X POST $URL/tickets/2/gone --oauth2-bearer "$ANN" | jq -c .
curl -s $URL/screen --oauth2-bearer "$KEY" | jq -c .

# Stop the service.
kill $!
```

## What's proved

- **The order.** Priority follows the formula. Waiting never lowers it, and a higher acuity raises it. The screen and the tablets list every waiting ticket exactly once, by priority and then by who began to wait first. Whatever the clock does, nobody is behind a later check-in who is no more urgent. Nor is anyone behind an acuity 2 who came a period after them, or a 3 or 4 who came seven periods after. An acuity 5 goes ahead of everyone less urgent who has waited under 92 periods.
- **Tickets.** A check-in gets the next unused number, unless the queue is full. No ticket is removed, and its arrival time and the start of its wait never change. Only reassessing a waiting patient changes an acuity. A change to one ticket touches no other.
- **Rooms.** Nobody is called, moved or brought back to a taken room, and a called patient is put in no other room. A newly saved name has no hidden character, and no space at an end.
- **Calls.** A call succeeds just when its room is free and the patient that it names is waiting, or anyone is if it names none. The next is the first in the order who isn't passed over for a missed call, or else the very first, and an acuity 5 is never passed over. An answer or a miss that names a room never ends a call to another.
- **Undoing a slip.** An undo succeeds just when a release with undo marked the patient gone under ten minutes ago, any room that they had is free, and the queue has any space that they need. Their ticket is then as it was before.
- **The screen.** It has each waiting or called number exactly once, its view depends on nothing but the order of those numbers, and its routes can't write. Whenever its view or a tablet's changes, so do the counts that the stream watches.
- **Admins.** A new admin outranks every account that's already there, and no code changes a rank. Only the route for admins removes one, and their name is then never forgotten.

The proofs have these limits:
- They trust the library's storage, and don't cover HTTP, JSON or signing in. They don't rule out a panic, and any request can still be refused as malformed, or because it can't be saved.
- Those about unused numbers and the clock start from an empty store. They aren't checked on data that an earlier release wrote or something else edited, and a restored backup gives numbers again.
- They cover today's ways to change a ticket. A new way is held to the rules in src/state/rules.stet, and needs claims of its own for the rest.

`stet prove --list-claims` prints every claim in full.

## What's only tested

- **Time.** The proofs go by the service's own stopwatch. Only tests show that it keeps the right time through restarts and changes of the date, within the limits under "Putting a wrong date right".
- **Numbers.** Tests check the exact weights, that `AGING_MINUTES` becomes the period, that the limit of 1,000 counts just the waiting and the called, and the limits on logins, keys and streams.
- **Room names.** Tests check which characters count as hidden, which names are refused and which are one room. Every proof about a free, taken or named room rests on that.
- **Requests.** Tests check how bodies are read, what each route replies, which refusal comes first, that a refusal changes nothing, and that a retry does nothing twice.
- **Access.** Tests check who may use each route, that an admin can remove only an earlier one, that a removed admin stays out, and what a start logs. They also check that no reply tells a screen or a stranger an acuity, a room or whether a patient was seen. A screen can still tell when a ticket has changed, who is called and who missed a call, and the order hints at who is more urgent.
- **Streams.** Tests check that they send their events, end when their reader loses access, and close cleanly when the service stops.
- **Data.** Tests check that changes survive crashes, power failures and a full disk, that nurses can act at the same time, and that earlier releases' data and restored backups behave as described below.
- **The whole service.** Tests compare a screen and a tablet with a plain model, through generated requests, restarts and changes of the date.

## Routes

Tokens and keys are sent as bearer tokens. An admin may do all that a nurse may, and a nurse all that a screen may.

| Route | Who | Body | What it does |
|-|-|-|-|
| `GET /screen` | screen | | The order, and who is called, latest call first, as `{"waiting":[3,1,2],"called":[5,4]}` |
| `GET /queue` | nurse | | The same order, with each waiting patient's `number`, `acuity`, `arrived_at`, `minutes_waited`, `priority` and `missed_calls` |
| `GET /rooms` | nurse | | Everyone who is called or in a room, by number, as `{"rooms":[{"number":1,"acuity":2,"status":"called","room":"A"}]}` |
| `GET /screen/events` | screen | | Says when to read `/screen` again |
| `GET /queue/events` | nurse | | Says when to read `/queue` and `/rooms` again |
| `POST /tickets` | nurse | `acuity` | Checks a patient in. If 1,000 are waiting or called, it gets 409 `queue_full`, whatever the acuity |
| `GET /tickets/:number` | nurse | | A ticket's `number`, `acuity`, `arrived_at`, `status` (`waiting`, `called`, `in_room` or `gone`) and any `room`. Calls and the writes to tickets reply with this too |
| `PUT /tickets/:number/acuity` | nurse | `acuity` | Reassesses a waiting patient |
| `POST /calls` | nurse | `room`, and optionally `number` | Calls the next patient, or that waiting one, to a free room. NOTES.md says which names are refused |
| `POST /tickets/:number/answered` | nurse | optionally `room` | Puts a called patient in the room that they were called to |
| `POST /tickets/:number/missed` | nurse | optionally `room` | Puts a called patient back in the queue |
| `POST /tickets/:number/room` | nurse | `room` | Moves a waiting patient straight to a free room |
| `POST /tickets/:number/gone` | nurse | | Marks a patient gone |
| `POST /tickets/:number/undo-gone` | nurse | | Puts a patient back as they were, within ten minutes of being marked gone |
| `POST /login` | anyone | `name`, `password` | Gives a `token` |
| `POST /logout` | nurse | | Ends that token |
| `POST /password` | nurse | `password`, `new_password` | Ends their tokens, and gives a new one |
| `POST /nurses` | admin | `name`, `password` | Adds a nurse |
| `GET /nurses`, `DELETE /nurses/:id` | admin | | Lists nurses, or removes one |
| `GET /admins` | admin | | Each admin's `id` and `name`, in order of name |
| `DELETE /admins/:id` | admin | | Removes an admin who was added before the caller |
| `POST /screen-keys` | admin | `label`, the admin's `password` | Makes a screen's `key`, which is shown only once |
| `GET /screen-keys`, `DELETE /screen-keys/:id` | admin | | Lists keys, or revokes one |
| `GET /healthz` | anyone | | Answers 200 while it's serving |

A stream sends a server-sent event named `changed` when it opens, and whenever its view may have changed. The event doesn't say what changed, so read the view again at each one, and open another stream if it ends. A change that comes from waiting alone is announced within about a second. To watch one from a shell, use `curl -N`. A browser's `EventSource` can't send a bearer token, so a page reads the stream with `fetch`. That page has to come from the same address as the service, through a proxy. No other site is allowed.

Send an `idempotency-key` header with a check-in or a call, and a retry by the same nurse within a day gets the first reply. It won't give a second ticket, or call anybody else. A refusal looks like `{"error":"not_waiting","message":"…"}`.

## Calls and rooms

The screen shows a called patient's number but not the room, so the nurse meets them at the door. If they don't come, mark the call `missed`, which frees the room. They're then `waiting` again, with all of their wait. When they turn up, call them by `number`.

For five minutes after a patient's latest missed call, calling the next passes over them, unless their acuity is now 5. If everyone would be passed over, it calls the first in the order.

**A room is taken while a patient is called to it or in it,** so mark each patient gone as they leave. Sending anyone else there gets 409 `room_taken`. `A` and `a` are one room. Give a room with two beds two names.

**Send your `room` with `answered` and `missed`.** Without it, they end whichever call is current, which may be another nurse's. With it, a patient who is now called to another room gets 409 `wrong_room`, and nothing changes. `GET /tickets/:number` shows which room that is.
- After a `missed`, there's nothing to do. Your call has already ended.
- After an `answered`, send the patient to that room. To keep them in yours, tell its nurse, who marks their call missed, and then move the patient with `POST /tickets/:number/room`. Don't send it again without `room`, which would record them in the other room.

Two calls to one room aren't told apart. If a patient is called to `A`, missed and called to `A` again, a late answer or miss for the first call ends the second.

## Undoing a slip

If you mark the wrong patient gone, you have ten minutes to send `POST /tickets/:number/undo-gone`. They're then back as they were: waiting, called to their room, or in it. The time while they were gone counts as waiting. The ten minutes are measured as waits are, so they go on while the service is down. An undo that's refused gets 409, and changes nothing:

| `error` | Why | What to do |
|-|-|-|
| `not_gone` | That patient isn't gone | Check the number |
| `too_late` | They've been gone for ten minutes or more, or a release without undo marked them | Check them in again |
| `room_taken` | Someone else is called to their room or in it | Try again if it's free within the ten minutes, or else check them in again |
| `queue_full` | They were waiting or called, and 1,000 others now are | Try again once there's space |

## Settings

The service reads these environment variables as it starts.

| Setting | Default | Meaning |
|-|-|-|
| `ADMIN_NAME`, `ADMIN_PASSWORD` | | An admin to add, unless that name has been used before. A working admin keeps their password, and the log says so. A removed admin's name or a nurse's gets a warning |
| `AGING_MINUTES` | 15 | The aging period. A new one also applies to those who are already waiting |
| `HOST`, `PORT` | 127.0.0.1, 8080 | Where it listens |
| `HOSTS` | | The host names that it answers to, once it's deployed |
| `DATA` | data | The folder for its data |
| `DATA_THERE` | | Set it to 1 after the first start. If the data is missing, it then refuses to start, and doesn't give out ticket 1 again |

## Putting a wrong date right

Waits are measured by a stopwatch, which may stand still while the machine is suspended. Setting the date while the service runs changes no wait, nor the five minutes after a missed call or the ten for an undo. That holds however soon a clean stop follows, and through a crash five seconds or more later.

- **If the service is running, set the date without stopping it,** even if it started with the wrong one. If the disk is full, make room first.
- If it's down, and the date was right when it last ran, set the date and then start it.
- If it's down, and the date was already wrong when it last ran, start it and then set the date.

Time while the service is down counts as waiting, and only the date can say how long that was. So a change of the date can't be told from downtime if:
- it's made while the service is down
- a crash or a power failure follows within five seconds
- the disk is full from then until the stop, or until under five seconds before a crash.

If the date moved forward in one of those ways, everyone who was waiting gains that much wait, and keeps it when the date is put right. The five and the ten minutes move on as far. With 23 hours or more, they can go ahead of a new emergency at the default period, so call by number until they've been seen. If it moved back, they lose that much, but no more than the downtime and the time since the stopwatch was last saved, which is normally under a minute.

## Shutting out an admin

If an admin leaves, or their password is stolen:

1. Restart the service with a new `ADMIN_PASSWORD`, and an `ADMIN_NAME` that no admin has ever had and no nurse has.
2. Log in as the new admin, and find the old one's `id` in `GET /admins`. If you can't, the name or the password was refused and the service started without them. Its log says why.
3. Send `DELETE /admins/:id`. Their password, tokens and streams stop working. Do this before the next steps, or they could undo them.
4. Look through `GET /nurses`, since the nurses that they added stay. Remove any that you don't know. They could also have replaced a nurse with one of the same name, so remove and add again anyone whose own password doesn't work, or who still has one that the old admin knew.
5. Look through `GET /screen-keys`, since their keys stay too. Revoke each one whose `creator` is the old admin's `id`, and give those screens new keys. Don't go by the `label`, which can be anything.
6. Have a nurse check `GET /queue` and `GET /rooms` against who is there, since their changes to tickets stay.

A later start with the removed admin's name logs a warning and adds nobody. That goes for every spelling that logged in to their account, such as `émile` for `Émile`. "Upgrading" gives an exception, for admins whom an earlier release removed.

## Restoring a backup

**A restored backup lets people back in.** The data can't know what happened after the copy was taken, so nothing warns you. Admins and nurses who have been removed since are there again, and their passwords and tokens work. So do revoked keys, passwords that were changed, and tokens that were logged out. Keep a list of those changes outside the data folder, and do them again after a restore:

1. Keep everyone else from reaching the service until step 5 is done, as by stopping its proxy and leaving `HOST` unset.
2. Start it with a new `ADMIN_PASSWORD`, and an `ADMIN_NAME` that nobody has ever had, so that you outrank every admin in the copy. Don't use an old copy of the settings. An admin who was added after the backup is unknown to it, so their name would add them again, even if they had been removed.
3. Go through `GET /admins` and `GET /nurses`, and remove everyone who had been removed. For an admin, follow steps 3 to 5 of "Shutting out an admin" again.
4. Go through `GET /screen-keys`, and revoke every key that had been revoked.
5. Remove and add again each nurse who had changed their password, or had logged out of a device that others can use. An admin who had done either sends `POST /password` again, which ends their tokens, or else is removed.
6. Add the nurses and keys that were made since, which are lost.
7. Have a nurse check `GET /queue` and `GET /rooms` against who is there. Patients who have left are back, with the time since the backup added to their waits. Later check-ins are lost, and their numbers are given again.

## Upgrading

**Take a backup first.** An earlier release may refuse to start on the data once this one has used something that it lacks, by calling a patient, marking one gone or removing an admin. Then read each of these that applies to the release that you're leaving:

- **If it had no calls,** its data may have several patients in one room. They stay there and are listed in `GET /rooms`, and the room is taken until all of them are marked gone. That includes anyone who left long ago and was never marked gone, so go through that list after the first start. Take care there, since a slip can't be undone while someone else is still in the room.
- **If it had no undo,** the patients that it marked gone can't be brought back.
- **If it had no `/admins`,** its admins count as added at the same time. None can remove another, and any newer one can remove them.
- **If it didn't keep the names of the admins that it removed,** a start with one of those is refused only with the same spelling, or one that differs in the case of A to Z. With another letter in another case, or an accent typed another way, it adds them again as the newest admin. So take their names and passwords out of every copy of the settings.
- **If it saved a room's name with a hidden character or a space at an end,** that name is still shown so, even after an undo.
