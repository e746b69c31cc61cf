# Shelter Beds for Tonight

This is an HTTP service that books beds across a city's shelters, so that an outreach worker can
promise someone a bed before sending them across town.

Each shelter's staff enter its rooms, its hours and whom it admits. A worker asks for beds for a
*party*, which is one person or a family. The reply gives either a room and a time to arrive by, or a
place in line. Stays are renewed each noon, and a bed that isn't claimed in time is offered to the first
party in line that can still reach it. A coordinator says who works for which team or shelter, and
declares the cold nights on which overflow rooms open.

## Booking a bed
Run this in bash, from the project's top. It needs `curl` 7.82 or later, `python3`, and port 8080. It
starts a server with no data, opens a shelter with one bed, and asks for that bed twice. The shelter is
open around the clock, so it works at any hour.

```sh
stet build
DATA=$(mktemp -d) TIME_ZONE=America/Chicago \
  COORDINATOR_NAME=cora COORDINATOR_PASSWORD='a long password' tmp/main > tmp/example.log 2>&1 &
server=$!
curl -s -o /dev/null --retry 10 --retry-connrefused 127.0.0.1:8080/healthz

api() { curl -s -w '\n' -X "$2" "127.0.0.1:8080$3" -H "Authorization: Bearer $1" --json "$4"; }
field() { python3 -c "import json, sys; print(json.load(sys.stdin)['$1'])"; }
enter() { curl -s "127.0.0.1:8080/$1" -d "name=$2&password=a+long+password" | field token; }
give_role() { api $cora PUT /people/$(api $1 GET /me | field id)/role "$2" > /dev/null; }

cora=$(enter login cora); nia=$(enter join nia); ann=$(enter join ann)
north=$(api $cora POST /shelters '{"name": "North", "address": "1 Main St",
  "hours": {"opens": "12:00", "return_by": "20:00", "closes": "11:59:59.999"}}' | field id)
give_role $nia "{\"shelter\": \"$north\"}"
give_role $ann '{"outreach": "East team"}'

api $nia PUT /shelters/$north/rooms/dorm '{"beds": {"standard": 1}}'
man='"party": {"people": [{"age": 52, "gender": "man"}]}, "trip": {"minutes": 0}'
api $ann POST /requests "{\"name\": \"Wes\", $man}"
api $ann POST /requests "{\"name\": \"Bo\", $man}"
api $nia GET /shelters/$north/guests
kill $server
```

After the build's messages, it prints four lines of JSON:
1. The room `dorm` has one standard bed, and none is `held`.
2. Wes is `reserved` in `dorm`. His `arrive_by` is given in UTC. It's 30 minutes from now, or just
   before noon in Chicago if that's sooner.
3. Bo is `waiting`, and his `place_in_line` is 1.
4. North's guest list has Wes on it, and not Bo.

A real shelter has hours such as `"opens": "17:00", "return_by": "20:00", "closes": "23:00"`.

## Running it for a city
`stet build` writes the server to tmp/main. It takes these settings from the environment:
- `TIME_ZONE` is the city's zone, as a name or a POSIX rule. It has to be set.
- `COORDINATOR_NAME` and `COORDINATOR_PASSWORD` add a coordinator. That happens once for each name, so
  they don't bring back one who's been removed.
- `HOST` and `PORT` say where it listens, which is 127.0.0.1:8080 by default.
- `DATA` is the folder that it keeps its data in, which is ./data by default.

The data isn't encrypted and has guests' names in it, so use an encrypted disk, and put TLS in front of
the server. Set `STET_BEHIND_PROXY=https` then, or every caller shares the proxy's limits on sign-ups
and wrong passwords.

## How a night goes
A night runs from noon to noon, and is named by the date on which it starts. A request that's made
after the doors have closed waits for noon. NOTES.md has the rules that must always hold, and the finer
points that this page leaves out.

| Status | Meaning |
|-|-|
| `waiting` | It's in line, at `place_in_line`. It's offered beds as soon as some suit it. Nothing is pushed, so workers poll `GET /requests?status=offered` |
| `offered` | `place` is held until `answer_by`, for the team to accept. That's in 30 minutes, or at opening time if that's later, but never after closing time less the journey. The shelter isn't told who it's for |
| `paused` | The offer wasn't answered, or the team paused the party. It gets no more offers until it rejoins, at its old place in line, and is erased after 30 days |
| `reserved` | `place` is held until `arrive_by`. For new beds, that's when the party can be there, or opening time if that's later, plus the shelter's grace, and never past closing unless it's excused |
| `checked_in` | They're in for tonight. At noon they become `reserved` again until the shelter's `return_by`, or `waiting` if their room isn't open that night |
| `missed` | The beds were released. The party stays on the guest list until noon, so that staff can take it in if beds are free. It gets no more offers until it rejoins, at its old place in line |
| `checked_out`, `canceled` | It's over |

**There's nothing to accept** if a party gets beds by its own new request, `rejoin` or `decline`. It's
`reserved` at once. So is a guest whose room has shut, as below. Everyone else in line gets an offer.

**Correct a party in place** with `PUT /requests/:id/party`, until it has checked in or the request is
over (409 `wrong_status`). It keeps its place in line, and if it's waiting, it's offered any beds that
now suit it. If it holds beds, they're fitted to it within that shelter and until the same time, so
read `place` in the reply. Otherwise it gets one of these 409s, and nothing changes:

| `error` | Why |
|-|-|
| `not_admitted` | The shelter's conditions rule the corrected party out |
| `no_beds` | None of its rooms both admits the party and has beds for all of it |
| `beds_elsewhere` | It would take an accessible bed that it doesn't need, and another shelter that suits it could spare that. One in another room counts as taken whatever the party gives up, unless it could have stayed in its own room with no more than it holds |

To go on after one, `pause` the request, correct the party and `rejoin`. That gives up its beds, but
keeps its place in line and rules out no shelter.

**Declare a cold night before noon** if you can, so that those in overflow keep their beds. A party
whose room is shut goes back to its place in line, where someone who asked earlier may get them. If
it gets beds at the same shelter that night, it's `reserved` at once, until the usual time for new beds
or `return_by`, whichever is later.

**Putting off the opening holds the beds.** When staff move `opens` later, to a time that's still to
come that night, each reservation there is held until at least the new `return_by`. That's the limit:
offers keep their `answer_by`, and no other change of hours moves a time that's been agreed. So after
changing only `return_by` or `closes`, excuse each guest who should have longer.

**Staff have 30 minutes after an outage** to check in whoever came while the server was down. When it
starts, each reservation that was open is held for at least that long, even past closing or noon, and
its `arrive_by` shows the new time. After that, a bed that hasn't been claimed goes to the line. If the
outage spanned noon, last night's guests get the shelter's own grace instead, which may be shorter. An
offer keeps its `answer_by`, and if that passed during the outage, the party is `waiting` again.

**To correct `TIME_ZONE`,** start the server again. Guests who are checked in stay so until the next
noon in the new zone, however long the stop, and are then renewed as usual. Times that have been agreed
stay as they are.

## Routes
Anyone can `POST /join` and `POST /login` with a `name` and `password`, and gets a bearer token. That
allows only `GET /me`, `POST /logout` and `POST /password` (`password`, `new_password`) until a
coordinator gives them a role.

| Who | Route | What it does |
|-|-|-|
| Coordinator | `GET /people` | Lists accounts |
| | `PUT`, `DELETE /people/:id/role` | Gives `{"outreach": TEAM_NAME}` or `{"shelter": ID}`, or takes it away. `DELETE` also removes another coordinator, and gets 409 for yourself |
| | `POST /shelters` | Adds a *shelter* |
| | `PUT`, `DELETE /cold-nights/:date` | Opens every overflow room for that night, or stops filling them. A night can be declared up to 366 days ahead |
| A shelter's staff | `PUT /shelters/:id` | Replaces the *shelter* |
| | `PUT`, `DELETE /shelters/:id/rooms/:name` | Adds, replaces or removes a *room* |
| | `GET /shelters/:id/guests` | The guest list |
| | `POST /shelters/:id/guests/:request/check-in`, `check-out` | Guests check in each night, and out when they leave for good |
| | `POST /shelters/:id/guests/:request/excuse` | Agrees a later `arrive_by`. For a guest who is checked in, it's for the next night |
| Outreach worker | `POST /requests` | Takes a `name`, a `note` for the shelter if you like, a *party* and a *trip* |
| | `GET /requests`, `GET /requests/:id` | The team's requests, newest first. `?status=` lists only those with one status, or all of them if it's empty |
| | `POST /requests/:id/accept` | Reserves the offered beds, with the journey counted from now. It may take `{"minutes": 10}`, for this journey only. It gets 409 `too_late` if the party couldn't arrive before closing |
| | `POST /requests/:id/pause` | Pauses a waiting, offered or reserved party, even if its stay has been renewed. It leaves any guest list, and its beds go to the line |
| | `POST /requests/:id/cancel` | Gives up the beds or the place in line. Once a party has checked in, only its shelter can end the stay |
| | `POST /requests/:id/decline` | Turns down this shelter, and keeps the place in line |
| | `POST /requests/:id/rejoin` | Gives a waiting, paused or missed request a new *trip*. Shelters that it has declined or asked to avoid stay ruled out, and only a new request lifts that |
| | `PUT /requests/:id/party` | Replaces the *party* of a waiting, offered, reserved, paused or missed request |
| Any of those | `GET /shelters`, `GET /shelters/:id/rooms`, `GET /cold-nights` | Hours, conditions and counts, with no names |

- A **shelter** has a `name`, an `address`, `hours` (`opens`, `return_by`, `closes`, and
  `grace_minutes`, which is 30 by default) and optional `conditions`.
- A **room** has `beds` (`standard`, `accessible`), and optionally `use` (`regular`, `overflow` or
  `closed`), `is_private` (one party at a time) and `conditions` of its own.
- **Conditions** are any of `min_age`, `max_age`, `genders`, `min_party_size`, `allows_pets` and
  `requires` (`sober`, `photo_id`, `local_resident`, `veteran`). By default everyone is admitted.
- A **party** has `people`, each with an `age`, a `gender` (`woman`, `man` or `other`) and optionally
  `needs_accessible_bed`. It may have `has_pet`, and `meets`, which lists the requirements it meets.
- A **trip** has the travel time in `minutes`, or by shelter id in `minutes_to`, or both. It may have
  `avoid`, a list of shelter ids, and `leaves_at`. Moments are in RFC 3339.

Lists of people, requests and guests take a `?limit=` from 1 to 200, and `?from=` with the last page's
`next`. Send an `idempotency-key` header to make a retry safe.

A city can have 100 shelters of 50 rooms each, and 10,000 open requests of up to 20 people. A request is
open while it's in line, has an offer or is on a guest list.

## Known limits
The service works as it's meant to in each of these cases, but someone could still be hurt by it.

**For outreach workers**
- `decline` turns down whichever shelter the party has at that moment. If it's repeated without the same
  `idempotency-key`, as by a teammate, it also rules out the shelter that the first one found.
- An acceptance doesn't judge the party again. It goes through even if the shelter's conditions have
  changed since the offer, or a correction was refused because the beds don't suit the party.
- An offer can last only seconds, if closing time is near or an outage used up the rest. If it isn't
  answered, the party is still paused.
- A guest whose room shut at noon may be offered beds elsewhere, and be paused if nobody finds them.
  Their old shelter then can't check them in, even if it has beds by then, until their team rejoins them.
- An accessible bed that's held isn't taken back when a standard one comes free, not even in the same
  room before an offer is accepted. And a party that's corrected to have no need of one keeps it if its
  own shelter has no other. Both hold even while someone who needs that bed is waiting.

**For a shelter's staff**
- If you close earlier, a party may keep an `arrive_by` that's after closing, and nobody is told.
- A party can't be corrected while it's checked in, though its team is told to ask you. So a child who
  joins it can't be added until the stay is renewed at noon.
- A latecomer whom the shelter or its rooms no longer admit gets `no_beds`, and a message that none are
  left, even if some are free.

**For coordinators, and whoever runs the server**
- Anyone can join under a name that looks like a colleague's, such as with a Cyrillic `о`. So before you
  give a role, get the account's id from the person, who can read it at `GET /me`.
- A disk that's full or failing while the server is up doesn't count as an outage. Nobody can check in
  or accept meanwhile, and nobody gets more time. So a guest who came in time can be `missed`, and their
  bed offered to the line, and a party whose offer ends is paused.
- The 30 minutes after a start run even while a shelter is shut. A guest who came during the outage is
  `missed` unless staff check them in then.

## What's proved, and what's only tested
`stet prove` checks the proofs, and `stet test --scripts` runs the tests.

A promise that's *proved of every change* holds for every route and background job. One that's just
*proved* holds for the step that does that job, such as accepting an offer. That each request reaches
the right step, with what the caller sent, is only tested. A rule that's *checked on every change* isn't
proved, but a change that broke it would be refused (src/guards.stet).

The proofs assume that the store works, and are about changes that are saved. They take as given which
night it is, which moments are noons, and when a shelter's doors open and close. Those are only tested.
So is that a valid request is accepted, except where it says otherwise below.

### A promised bed is really there
It's proved of every change that no room has more beds held than it has, and that no private room is
shared. The proof is that each room's counts stay equal to its bookings, if they were at first, as in a
new city. That the counts are within the room's beds is checked whenever a room is changed.

### A party is placed together, somewhere that it can go
These are proved. They go by the conditions and hours at the moment when the beds are given.
- A party in line, a latecomer or a guest who's moved gets beds for all of it, in one open room that
  admits it. Each person who needs an accessible bed has one.
- A party in line is only given a shelter that admits it, that it hasn't ruled out, and that it can
  reach before closing.
- A team has 30 minutes to answer an offer, or until opening time if that's later. It has less only if
  the party couldn't get there after that. An acceptance is refused only if there's no offer, or the
  party can't arrive before closing.
- A party that accepts, or is reserved at once, gets an arrival time that it can make. The doors are
  open then.
- A party that missed its bed and comes late is taken in if, and only if, the shelter admits it and has
  a room that suits it.

The exact arrival time is only tested. So is that an acceptance uses the `minutes` that it's sent, and
that a shelter stays ruled out when the party rejoins.

### Beds aren't released early
These are proved of every change:
- An offer keeps its beds until its team accepts it, or its `answer_by` comes. A reservation keeps them
  until the party is checked in, or its `arrive_by` comes. Neither time is made earlier.
- Only the party's own team can make an exception to that. It may pause or cancel the request, or rule
  that shelter out. If it corrects the party, that may have other beds in the same shelter.
- Only the shelter's staff can check a reserved party in before its time is up. Their word is taken
  for that, and they can then check it out.
- A guest who's checked in keeps the same beds, and any excused time, until their night ends or their
  shelter checks them out. Only a start can bring that end forward.

These are proved:
- When the server first catches up after a start, each reservation keeps its beds for at least 30
  minutes, and nobody is paused. A guest whose night was to end at another zone's noon stays checked in
  until tonight ends in this one.
- If staff put off the opening to a time that's still to come that night, each reservation there is held
  until at least the new `return_by`. No other offer or reservation changes.
- An excuse keeps the party's beds, and gives it the time that was asked for, which is no earlier.

It's only tested that the server catches up as soon as it starts, that a check-in lasts until the next
noon, and which excuses are accepted.

### A stay is carried into the next night
It's proved of every change that, when a guest's night ends, they keep beds in that shelter if their
room is open or an excused time is still to come. They aren't due before that excused time. From then
on, their team may give the beds up. These are proved too:
- A renewed guest is never due before the shelter's `return_by`. If the stay is renewed within a minute
  of noon, and `return_by` is at least a minute off, they're due at just that time or an excused one.
- A renewal leaves a guest checked in only if the doors have closed, and no excused time is still to
  come.
- If a request says that its room shut tonight, any beds that the line gives it in that shelter are
  reserved at once, and it isn't due before `return_by`. That the request says so is checked on every
  change.

It's only tested that a guest whose room is shut goes back to the line, and just when a guest is due
after a late renewal.

### The line is fair
These are proved of every change:
- A waiting party doesn't leave the line unplaced, unless its own team cancels or pauses it.
- No change takes a party from `offered` to `missed`, or erases a request that has an offer.

These are proved of every change too, even if the clock or `TIME_ZONE` is corrected. They leave out
giving or taking a role, adding a shelter and erasing a request, none of which frees a bed.
- A party in line is given beds only when no free bed suits anyone who's waiting and asked earlier.
- A moved guest, a latecomer or a corrected party gets beds only in a room that, just then, suits nobody
  who's waiting and asked earlier.
- A change ends with nobody waiting whom a free bed suits.

It's also proved that any waiting, offered or reserved party can be paused, and that this keeps its
place in line and rules out no shelter. A request's id is its place in line, and the order of ids comes
from the store.

It's only tested that the background jobs run, and act on all that's due. That's what ends an unanswered
offer, releases a missed bed, renews a stay and erases an old request on time. It's also only tested
that a party that missed its bed stays on the guest list until noon, and that a team's change reserves
beds at once only for the request that it's about.

### Accessible beds are kept for those who need them
These are proved, and are about an accessible bed that the party doesn't need:
- A party in line gets one only if no suitable room in the city could have given it more standard beds.
  For a latecomer, the same goes for the rooms of that shelter.
- A move at renewal uses fewer accessible beds. It stays within the shelter, keeps the arrival time, and
  goes into overflow only from overflow.
- A party that holds beds, and is corrected to a different party, has one only if no suitable room in
  the city had more standard beds free. The exception is a party that could have stayed in its room
  with no more accessible beds than it held, which may have up to that many.
- If a correction changes a party's beds, its size or its need for accessible beds, it has one only if
  no suitable regular room in its shelter had more standard beds free.

It's only tested that everyone who could be moved at renewal is moved, and ahead of those who asked
later. So is the choice between rooms that spare as many accessible beds.

### A correction doesn't cost a party its place
These are proved:
- A correction that's refused changes nothing. One that's made stores the party that was sent, at the
  same place in line, and changes no trip, name or note, and no other party.
- A waiting, paused or missed party is never refused. A waiting one stays in line or gets beds, and the
  others keep their status.
- An offer or a reservation stays one, in the same shelter and until the same time. If the party has
  changed, the shelter and the room admit it, everyone has a bed that they can use, and a shut room
  gives it no more beds than it held there.

For a party that holds beds, it's only tested that it's refused only when it has to be, and with the
right reason. So is that it stays in its own room if it can, and gives up a spare accessible bed before
a standard one.

### Guest lists are private
It's proved that a party's name and note can be read only through two lookups (src/access.stet). What
those return, or how they refuse, doesn't depend on the name or note, except for the party's own team
and the staff of the shelter whose guest list it's on. An offer doesn't put it on a list.

It's checked on every change that a party joins a guest list only by its own team's doing, or where its
room shut that night. It's only tested that routes pass the real caller to those lookups, and keep the
rest of a request as private.

### People change only what's theirs
These are proved of every change:
- Only its staff change a shelter, or the plans of its rooms.
- A request keeps its team, and only that team changes its party. It's saved and erased along with its
  trip and its name.

It's checked on every change that only coordinators change roles and cold nights, that whoever removes
a coordinator remains one, and that the city stays within its limits. It's only tested that an account
with no role, such as a coordinator who's been removed, is refused by every route that shows or changes
the city.

### How it's tested
What a reply shows, and surviving crashes and races, are only tested. Most tests are scenes, which run
the server on a simulated clock. Beside those:
- src/random_city.tests sends random requests, with outages between them, and compares the server with
  a model after each one. src/random_noon.tests does the same for crowded cities as they're renewed.
- src/privacy.tests looks for secrets in all that outsiders are sent, and src/main.tests tries each
  route as each kind of caller. Both leave out `POST /password`, which has its own scenes.
- test/run.stet has parallel callers ask the built server for the same beds, and then kills it.
- slow/full_city.py runs the largest city. It takes several minutes, so it's run by hand.
