# Walk-in triage queue

An HTTP service that orders a clinic's walk-in patients, and keeps the waiting-room screen and the nurses' tablets up to date as the order changes.

    priority = the acuity's weight + minutes waited / aging period, rounded down

**Acuity 5 is the most urgent.** Acuities 1 to 5 weigh 1, 2, 4, 8 and 100. The highest priority goes first, and a tie goes to the earlier arrival. NOTES.md has open questions about these choices.

## Running it

    stet build
    ADMIN_NAME=admin ADMIN_PASSWORD='a long password' tmp/main

| Setting | Default | Meaning |
|-|-|-|
| `ADMIN_NAME`, `ADMIN_PASSWORD` | | The admin to add, at the first start |
| `AGING_MINUTES` | 15 | The aging period |
| `HOST`, `PORT` | 127.0.0.1, 8080 | Where it listens |
| `HOSTS` | | The host names that it answers to, once it's deployed |
| `DATA` | data | The folder for its data |

Log in, and put the reply's `token` in `TOKEN`. Then check a patient in, reassess them, and make a key for the screen:

    curl 127.0.0.1:8080/login --json '{"name": "admin", "password": "a long password"}'
    curl 127.0.0.1:8080/tickets --oauth2-bearer "$TOKEN" --json '{"acuity": 2}'
    curl -X PUT 127.0.0.1:8080/tickets/1/acuity --oauth2-bearer "$TOKEN" --json '{"acuity": 4}'
    curl 127.0.0.1:8080/screen-keys --oauth2-bearer "$TOKEN" --json '{"label": "lobby", "password": "a long password"}'

Put that reply's `key`, which is shown only once, in `KEY`, and read the order and watch for changes as the screen does:

    curl 127.0.0.1:8080/screen --oauth2-bearer "$KEY"
    curl -N 127.0.0.1:8080/screen/events --oauth2-bearer "$KEY"

## Routes

Tokens and keys are sent as bearer tokens. The admin may do all that a nurse may, and a nurse all that a screen may.

| Route | Who | Body | What it does |
|-|-|-|-|
| `GET /screen` | screen | | The order, as `{"waiting":[3,1,2]}` |
| `GET /queue` | nurse | | The same order, with each patient's `number`, `acuity`, `arrived_at`, `minutes_waited` and `priority` |
| `GET /screen/events` | screen | | Says when to read `/screen` again |
| `GET /queue/events` | nurse | | Says when to read `/queue` again |
| `POST /tickets` | nurse | `acuity` | Checks a patient in |
| `GET /tickets/:number` | nurse | | A ticket's `number`, `acuity`, `arrived_at`, `status` (`waiting`, `in_room` or `gone`) and any `room`. The writes to tickets reply with this too |
| `PUT /tickets/:number/acuity` | nurse | `acuity` | Reassesses a waiting patient |
| `POST /tickets/:number/room` | nurse | `room` | Moves a waiting patient to a room |
| `POST /tickets/:number/gone` | nurse | | Marks a patient gone |
| `POST /login` | anyone | `name`, `password` | Gives a `token` |
| `POST /logout` | nurse | | Ends that token |
| `POST /password` | nurse | `password`, `new_password` | Ends their tokens, and gives a new one |
| `POST /nurses` | admin | `name`, `password` | Adds a nurse |
| `GET /nurses`, `DELETE /nurses/:id` | admin | | Lists nurses, or removes one |
| `POST /screen-keys` | admin | `label`, the admin's `password` | Makes a screen's key |
| `GET /screen-keys`, `DELETE /screen-keys/:id` | admin | | Lists keys, or revokes one |
| `GET /healthz` | anyone | | Answers 200 while it's serving |

A stream sends a server-sent event named `changed` when it opens, and whenever its view may have changed. Read the view again at each one, and open another stream if it ends. A change that comes from waiting alone is announced within about a second. A browser's `EventSource` can't send a bearer token, so a page reads the stream with `fetch`.

Send an `idempotency-key` header with a check-in, and a retry won't give a second ticket. A refusal looks like `{"error":"not_waiting","message":"…"}`.

## What's proved

- Priority follows the formula. Waiting never lowers it, and a higher acuity raises it.
- Both views list every waiting ticket exactly once, and no other, by priority and then by arrival time.
- Reassessing a waiting patient sets their acuity, leaves them waiting and touches no other ticket. No route changes an arrival time or removes a ticket.
- No route puts a patient who is in a room or gone back in the queue, or in another room.
- Going by the stored arrival times:
  - Nobody is passed over by a later arrival who is no more urgent.
  - Nobody is passed over by an acuity 2 who came a period after them, or by an acuity 3 or 4 who came seven periods after them.
  - An acuity 5 goes ahead of everyone less urgent who has waited under 92 periods.

The proofs take the library's word for how rows are stored. That a new ticket's number is unused is checked at every check-in.

## What's only tested

- The exact weights, and that the routes pass on the right ticket, time and aging period.
- Who may use each route, and that the screen is sent only ticket numbers.
- That streams announce each change, end when a key is revoked or a nurse is removed, and close cleanly when the service stops.
- That tickets survive crashes, power failures and a full disk, and that nurses can act at the same time.
- That setting the clock back doesn't let a newcomer jump the queue.
