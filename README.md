# Walk-in triage queue

This is an HTTP service that decides whom a walk-in clinic sees next. A nurse gives each arriving patient a ticket number and an acuity from 1 to 5, and later calls them to a room. The nurses' tablets and the waiting-room screen are kept up to date as the order changes, and the screen shows only ticket numbers.

The patient with the highest priority goes first, and a tie goes to the earlier arrival. A priority rises with waiting, so that a minor complaint still gets its turn:

    priority = the acuity's weight + minutes waited / aging period, rounded down

**Acuity 5 is the most urgent.** Acuities 1 to 5 weigh 1, 2, 4, 8 and 100, and the aging period is 15 minutes by default. A priority has no cap, so a wait of 92 periods or more, which is 23 hours by default, can outrank a new emergency. A patient who is reassessed keeps the time that they've waited.

## A first visit

This example takes a patient from the door to being seen and gone. It needs `stet`, `curl` and `jq`. Paste it into a shell in the project's folder.

```sh
# Start the service on fresh data, with a first admin, and wait until it answers.
stet build
DATA=$(mktemp -d) ADMIN_NAME=admin ADMIN_PASSWORD='a long password' tmp/main >example.log 2>&1 &
URL=http://127.0.0.1:8080
curl -s -o /dev/null --retry 5 --retry-connrefused $URL/healthz

# The admin adds the nurse ann and makes a key for the screen. Then ann logs in.
ADMIN=$(curl -s $URL/login --json '{"name": "admin", "password": "a long password"}' | jq -r .token)
curl -s $URL/nurses --oauth2-bearer "$ADMIN" \
  --json '{"name": "ann", "password": "another password"}' | jq -c .
KEY=$(curl -s $URL/screen-keys --oauth2-bearer "$ADMIN" \
  --json '{"label": "lobby", "password": "a long password"}' | jq -r .key)
ANN=$(curl -s $URL/login --json '{"name": "ann", "password": "another password"}' | jq -r .token)

# Two patients check in. The second is more urgent: {"waiting":[2,1],"called":[]}
curl -s $URL/tickets --oauth2-bearer "$ANN" --json '{"acuity": 2}' | jq -c .
curl -s $URL/tickets --oauth2-bearer "$ANN" --json '{"acuity": 4}' | jq -c .
curl -s $URL/screen --oauth2-bearer "$KEY" | jq -c .

# Ann calls the next to room A: {"waiting":[1],"called":[2]}
curl -s $URL/calls --oauth2-bearer "$ANN" --json '{"room": "A"}' | jq -c .
curl -s $URL/screen --oauth2-bearer "$KEY" | jq -c .

# The patient comes in, is seen and leaves: {"waiting":[1],"called":[]}
curl -s $URL/tickets/2/answered --oauth2-bearer "$ANN" --json '{"room": "A"}' | jq -c .
curl -s -X POST $URL/tickets/2/gone --oauth2-bearer "$ANN" | jq -c .
curl -s $URL/screen --oauth2-bearer "$KEY" | jq -c .

# Stop the service.
kill $!
```

## What's proved

Waits are measured by a stopwatch that the service keeps. These rules go by what it shows. That it shows the right time is only tested, and after a restart it has the limits under "Putting a wrong date right".

**The order**
- Priority follows the formula. Waiting never lowers it, and a higher acuity raises it.
- `/screen` and `/queue` list every waiting ticket exactly once, and no other, by priority and then by who began to wait first. Both read the stopwatch at each request, and use the same aging period.
- Whatever the clock does, nobody is behind a patient who was checked in later and is no more urgent.
- Once both patients have arrived:
  - Nobody is behind an acuity 2 who came a period after them, or an acuity 3 or 4 who came seven periods after them.
  - An acuity 5 goes ahead of everyone less urgent who has waited under 92 periods.
- At a restart, whatever the date is, the time that's worked out for the stopwatch is no earlier than its last saved reading. It's also no earlier than the start of a current wait, a waiting patient's latest missed call, or the start of anyone's ten minutes for an undo. Nothing limits how far ahead it can be.

**Tickets**
- A check-in gets the next number, which is always unused, and the acuity that was sent. It's refused only if the queue is full.
- Its wait begins at the time of the request. If that would put it before an earlier check-in who is in the queue or could come back to it, the two waits begin together.
- Reassessing a waiting patient sets the acuity that was sent, and leaves them waiting. Moving a waiting patient to a free room sets the room that was sent, less the spaces at its ends, and anyone can be marked gone. None of these touches another ticket.
- Checking in, calling, ending a call, moving, marking gone and undoing that change nobody's acuity, and only its own route reassesses.
- Only their own routes check a patient in, call them, move them, mark them answered, missed or gone, or bring them back. Saving the stopwatch's reading changes no ticket.
- The view of one ticket has its stored number, acuity, arrival time, status and room.
- These hold for every route, including any that's added later, and are also checked at each change:
  - No ticket is removed, and its arrival time and the start of its wait never change.
  - An acuity changes only while its patient stays waiting.
  - A patient who is in a room can only be marked gone. One who is gone can only go back to what they were just before, with the same room and call, and not if an earlier release marked them.
  - A called patient is never called again while that call lasts, or put in any other room. Each return from a call to the queue adds one missed call, and nothing else changes their count or the time of the latest.
  - Nobody is called, moved or brought back to a room that anyone else is called to or in.
  - A room's name that's newly saved has no control character, invisible formatting character or line or paragraph separator, and no space at an end. An undo restores a name as it was. Which characters those are is only tested.

**Calls**
- A call by number succeeds just when that patient is waiting and the room is free, and a call for the next just when anyone is waiting and the room is free. It calls one patient to the room that was sent, less the spaces at its ends, and touches no other ticket.
- The next is the first in the order at that moment who either has acuity 5 or hasn't missed a call in the last five minutes, by the stopwatch. If there's no such patient, it's the first in the order. So a missed call never costs an acuity 5 their turn.
- An answer or a miss succeeds just when that patient is called, and to the room that it names, if it names one. Otherwise their ticket is left as it was. Reading that name from the body is only tested. An answer puts them in the room that they were called to, and a miss makes them waiting. Neither touches another ticket.
- The list of rooms has each patient who is called or in a room exactly once, by number, with their stored acuity, status and room.

**Undoing a slip**
- An undo succeeds just when all of these hold:
  - The patient is gone, and a release with undo marked them under ten minutes ago. Marking them gone a second time doesn't start the ten minutes again.
  - Any room that they had is free.
  - If they were waiting or called, the queue isn't full.
- The patient then has the number, status, acuity, arrival time, start of their wait and missed calls that they had just before the slip. No other ticket changes.

**Screens and streams**
- The screen's view has each waiting or called number exactly once, in the right list, and no other. The latest call comes first.
- It depends on nothing but the order of the numbers in those two lists, and neither of the screen's routes can write.
- Whenever a stream's view changes, through a change to a ticket or through waiting alone, so do the counts that the stream watches. Sending the event is only tested.

**Admins**
- Each account has a rank, which decides who may remove it. A new admin's is higher than that of every account that's already there.
- Only `DELETE /nurses/:id` and `DELETE /admins/:id` remove an account. The first never succeeds for an admin's id, and the second only does for one.
- Removing an admin saves their name, and no change alters or forgets a name that was saved. Refusing a start with that name is only tested.
- No code changes a rank, or gets around the library's rule that an account is removed only by one of a higher rank. That rule itself is only tested.

**Where the proofs stop**
- They take the library's word for how rows are stored, and don't cover HTTP, JSON or signing in. They're about the requests that finish, so they don't rule out a panic. Where a rule says that a request succeeds, it can still be refused as malformed, or because it can't be saved.
- The queue is full when its count reaches 1,000. That it counts just the waiting and called patients is only tested.
- Which names are one room is only tested, for every rule about a free, taken or named room.
- The rules about which route may do what cover today's ways to change a ticket. A way that's added to src/state.stet could change a waiting patient's acuity, take them out of the queue, end their call or bring them back after the ten minutes, unless it had claims of its own.
- The rules about unused numbers, the clock and the latest call coming first are proved from an empty store, one change at a time. They aren't checked on a data folder that something else has edited, or that an earlier release wrote. After a backup is restored, the numbers given since it was taken are given again.

## What's only tested

- The exact weights, and that `AGING_MINUTES` becomes the aging period.
- That the stopwatch starts from the time that's worked out and then keeps time, that its reading is saved, and that time while the service is down is counted, by a right date or a wrong one.
- That setting the date just before a stop or a crash changes no wait, nor the five or the ten minutes.
- That a room's name gets 400 if it breaks the rules in NOTES.md, that any other is taken, and that the names in an earlier release's data are shown unchanged.
- That each ticket route replies with the view of the ticket that it names, and a call with that of the patient who was called.
- Which refusal is given where several apply, that it changes nothing, and that a retried call calls nobody else.
- That the ten minutes for an undo last through a restart, and that an undo of what an earlier release marked gone gets `too_late`.
- That a room which an earlier release let patients share is taken until they're all gone.
- Who may use each route, that no other route takes a screen's key, and that no other site's page is allowed.
- That an admin can remove just those who were added before them, including an earlier release's, so there's always an admin. Also the order that they're listed in.
- That a removed admin's password and tokens let nobody in, through races, crashes and starts with any spelling of their old name, and that what they made stays.
- What a start logs about the admin.
- That a restored backup lets a removed admin, a removed nurse and a revoked key back in, and that removing them again shuts them out.
- That no reply or refusal tells a screen or a stranger an acuity, a room or whether a patient was seen. A screen can tell when a ticket has changed, who is called and who missed a call, and the order itself hints at who is more urgent.
- That streams send an event when their counts change, end when a key is revoked or a nurse or an admin is removed or logs out, and close cleanly when the service stops.
- That tickets and the changes to them survive crashes, power failures and a full disk, and that nurses can act at the same time.
- How long a login lasts, and the limits on logins, keys and streams.
- That a screen and a tablet which follow their streams show what a plain model does, through generated requests, restarts and changes of the date.

## Routes

Tokens and keys are sent as bearer tokens. An admin may do all that a nurse may, and a nurse all that a screen may.

| Route | Who | Body | What it does |
|-|-|-|-|
| `GET /screen` | screen | | The order, and who is called, latest call first, as `{"waiting":[3,1,2],"called":[5,4]}` |
| `GET /queue` | nurse | | The same order, with each waiting patient's `number`, `acuity`, `arrived_at`, `minutes_waited`, `priority` and `missed_calls` |
| `GET /rooms` | nurse | | Everyone who is called or in a room, by number, as `{"rooms":[{"number":1,"acuity":2,"status":"called","room":"A"}]}` |
| `GET /screen/events` | screen | | Says when to read `/screen` again |
| `GET /queue/events` | nurse | | Says when to read `/queue` and `/rooms` again |
| `POST /tickets` | nurse | `acuity` | Checks a patient in. If 1,000 are waiting or called, it gets 409 `queue_full`, whatever the acuity |
| `GET /tickets/:number` | nurse | | A ticket's `number`, `acuity`, `arrived_at`, `status` (`waiting`, `called`, `in_room` or `gone`) and any `room`. Calls and the writes to tickets reply with this too |
| `PUT /tickets/:number/acuity` | nurse | `acuity` | Reassesses a waiting patient |
| `POST /calls` | nurse | `room`, and optionally `number` | Calls the next patient, or that waiting one, to a free room. NOTES.md says which names are refused |
| `POST /tickets/:number/answered` | nurse | optionally `room` | Puts a called patient in the room that they were called to |
| `POST /tickets/:number/missed` | nurse | optionally `room` | Puts a called patient back in the queue |
| `POST /tickets/:number/room` | nurse | `room` | Moves a waiting patient straight to a free room |
| `POST /tickets/:number/gone` | nurse | | Marks a patient gone |
| `POST /tickets/:number/undo-gone` | nurse | | Puts a patient back as they were, within ten minutes of being marked gone |
| `POST /login` | anyone | `name`, `password` | Gives a `token` |
| `POST /logout` | nurse | | Ends that token |
| `POST /password` | nurse | `password`, `new_password` | Ends their tokens, and gives a new one |
| `POST /nurses` | admin | `name`, `password` | Adds a nurse |
| `GET /nurses`, `DELETE /nurses/:id` | admin | | Lists nurses, or removes one |
| `GET /admins` | admin | | Each admin's `id` and `name`, in order of name |
| `DELETE /admins/:id` | admin | | Removes an admin who was added before the caller |
| `POST /screen-keys` | admin | `label`, the admin's `password` | Makes a screen's `key`, which is shown only once |
| `GET /screen-keys`, `DELETE /screen-keys/:id` | admin | | Lists keys, or revokes one |
| `GET /healthz` | anyone | | Answers 200 while it's serving |

A stream sends a server-sent event named `changed` when it opens, and whenever its view may have changed. The event doesn't say what changed, so read the view again at each one, and open another stream if it ends. A change that comes from waiting alone is announced within about a second. To watch one from a shell, use `curl -N`. A browser's `EventSource` can't send a bearer token, so a page reads the stream with `fetch`. That page has to come from the same address as the service, through a proxy. No other site is allowed.

Send an `idempotency-key` header with a check-in or a call, and a retry by the same nurse within a day gets the first reply. It won't give a second ticket, or call anybody else. A refusal looks like `{"error":"not_waiting","message":"…"}`.

## Calls and rooms

The screen shows a called patient's number but not the room, so the nurse meets them at the door. If they don't come, mark the call `missed`, which frees the room. They're then `waiting` again, with all of their wait. When they turn up, call them by `number`.

For five minutes after a patient's latest missed call, calling the next passes over them, unless their acuity is now 5. If everyone would be passed over, it calls the first in the order.

**A room is taken while a patient is called to it or in it,** so mark each patient gone as they leave. Sending anyone else there gets 409 `room_taken`. `A` and `a` are one room. Give a room with two beds two names.

**Send your `room` with `answered` and `missed`.** Without it, they end whichever call is current, which may be another nurse's. With it, a patient who is now called to another room gets 409 `wrong_room`, and nothing changes. `GET /tickets/:number` shows which room that is.
- After a `missed`, there's nothing to do. Your call has already ended.
- After an `answered`, send the patient to that room. To keep them in yours, tell its nurse, who marks their call missed, and then move the patient with `POST /tickets/:number/room`. Don't send it again without `room`, which would record them in the other room.

Two calls to one room aren't told apart. If a patient is called to `A`, missed and called to `A` again, a late answer or miss for the first call ends the second.

## Undoing a slip

If you mark the wrong patient gone, you have ten minutes to send `POST /tickets/:number/undo-gone`. They're then back as they were: waiting, called to their room, or in it. The time while they were gone counts as waiting. The ten minutes are measured as waits are, so they go on while the service is down. An undo that's refused gets 409, and changes nothing:

| `error` | Why | What to do |
|-|-|-|
| `not_gone` | That patient isn't gone | Check the number |
| `too_late` | They've been gone for ten minutes or more, or a release without undo marked them | Check them in again |
| `room_taken` | Someone else is called to their room or in it | Try again if it's free within the ten minutes, or else check them in again |
| `queue_full` | They were waiting or called, and 1,000 others now are | Try again once there's space |

## Settings

The service reads these environment variables as it starts.

| Setting | Default | Meaning |
|-|-|-|
| `ADMIN_NAME`, `ADMIN_PASSWORD` | | An admin to add, unless that name has been used before. A working admin keeps their password, and the log says so. A removed admin's name or a nurse's gets a warning |
| `AGING_MINUTES` | 15 | The aging period. A new one also applies to those who are already waiting |
| `HOST`, `PORT` | 127.0.0.1, 8080 | Where it listens |
| `HOSTS` | | The host names that it answers to, once it's deployed |
| `DATA` | data | The folder for its data |
| `DATA_THERE` | | Set it to 1 after the first start. If the data is missing, it then refuses to start, and doesn't give out ticket 1 again |

## Putting a wrong date right

Waits are measured by a stopwatch, which may stand still while the machine is suspended. Setting the date while the service runs changes no wait, nor the five minutes after a missed call or the ten for an undo. That holds however soon a clean stop follows, and through a crash five seconds or more later.

- **If the service is running, set the date without stopping it,** even if it started with the wrong one. If the disk is full, make room first.
- If it's down, and the date was right when it last ran, set the date and then start it.
- If it's down, and the date was already wrong when it last ran, start it and then set the date.

Time while the service is down counts as waiting, and only the date can say how long that was. So a change of the date can't be told from downtime if:
- it's made while the service is down
- a crash or a power failure follows within five seconds
- the disk is full from then until the stop, or until under five seconds before a crash.

If the date moved forward in one of those ways, everyone who was waiting gains that much wait, and keeps it when the date is put right. The five and the ten minutes move on as far. With 23 hours or more, they can go ahead of a new emergency at the default period, so call by number until they've been seen. If it moved back, they lose that much, but no more than the downtime and the time since the stopwatch was last saved, which is normally under a minute.

## Shutting out an admin

If an admin leaves, or their password is stolen:

1. Restart the service with a new `ADMIN_PASSWORD`, and an `ADMIN_NAME` that no admin has ever had and no nurse has.
2. Log in as the new admin, and find the old one's `id` in `GET /admins`. If you can't, the name or the password was refused and the service started without them. Its log says why.
3. Send `DELETE /admins/:id`. Their password, tokens and streams stop working. Do this before the next steps, or they could undo them.
4. Look through `GET /nurses`, since the nurses that they added stay. Remove any that you don't know. They could also have replaced a nurse with one of the same name, so remove and add again anyone whose own password doesn't work, or who still has one that the old admin knew.
5. Look through `GET /screen-keys`, since their keys stay too. Revoke each one whose `creator` is the old admin's `id`, and give those screens new keys. Don't go by the `label`, which can be anything.
6. Have a nurse check `GET /queue` and `GET /rooms` against who is there, since their changes to tickets stay.

A later start with the removed admin's name logs a warning and adds nobody. That goes for every spelling that logged in to their account, such as `émile` for `Émile`. "Upgrading" gives an exception, for admins whom an earlier release removed.

## Restoring a backup

**A restored backup lets people back in.** The data can't know what happened after the copy was taken, so nothing warns you. Admins and nurses who have been removed since are there again, and their passwords and tokens work. So do revoked keys, passwords that were changed, and tokens that were logged out. Keep a list of those changes outside the data folder, and do them again after a restore:

1. Keep everyone else from reaching the service until step 5 is done, as by stopping its proxy and leaving `HOST` unset.
2. Start it with a new `ADMIN_PASSWORD`, and an `ADMIN_NAME` that nobody has ever had, so that you outrank every admin in the copy. Don't use an old copy of the settings. An admin who was added after the backup is unknown to it, so their name would add them again, even if they had been removed.
3. Go through `GET /admins` and `GET /nurses`, and remove everyone who had been removed. For an admin, follow steps 3 to 5 of "Shutting out an admin" again.
4. Go through `GET /screen-keys`, and revoke every key that had been revoked.
5. Remove and add again each nurse who had changed their password, or had logged out of a device that others can use. An admin who had done either sends `POST /password` again, which ends their tokens, or else is removed.
6. Add the nurses and keys that were made since, which are lost.
7. Have a nurse check `GET /queue` and `GET /rooms` against who is there. Patients who have left are back, with the time since the backup added to their waits. Later check-ins are lost, and their numbers are given again.

## Upgrading

**Take a backup first.** An earlier release may refuse to start on the data once this one has used something that it lacks, by calling a patient, marking one gone or removing an admin. Then read each of these that applies to the release that you're leaving:

- **If it had no calls,** its data may have several patients in one room. They stay there and are listed in `GET /rooms`, and the room is taken until all of them are marked gone. That includes anyone who left long ago and was never marked gone, so go through that list after the first start. Take care there, since a slip can't be undone while someone else is still in the room.
- **If it had no undo,** the patients that it marked gone can't be brought back.
- **If it had no `/admins`,** its admins count as added at the same time. None can remove another, and any newer one can remove them.
- **If it didn't keep the names of the admins that it removed,** a start with one of those is refused only with the same spelling, or one that differs in the case of A to Z. With another letter in another case, or an accent typed another way, it adds them again as the newest admin. So take their names and passwords out of every copy of the settings.
- **If it saved a room's name with a hidden character or a space at an end,** that name is still shown so, even after an undo.
