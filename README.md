# Shelter Beds for Tonight

An HTTP service that books beds across a city's shelters. An outreach worker asks for beds, and is
told at once either a room and an arrival time, or a place in line. Stays are renewed each noon, and a
bed that isn't claimed in time is offered to the first in line who can still reach it. NOTES.md has
the rules.

## Running it

    stet build
    TIME_ZONE=America/Chicago COORDINATOR_NAME=cora COORDINATOR_PASSWORD='a long password' tmp/main

`TIME_ZONE` is the city's, as a name or a POSIX rule. The other two add a coordinator, once for each
name, so they don't bring back one who's been removed. It listens on `HOST` and `PORT`
(127.0.0.1:8080), and keeps its data in `DATA` (./data). The data isn't encrypted and has guests'
names in it, so use an encrypted disk, and TLS in front of the server. Set `STET_BEHIND_PROXY=https`
then, or every caller shares the proxy's limits on sign-ups and wrong passwords.

This opens a shelter and books a bed:

```sh
api() { curl -s -X "$2" "127.0.0.1:8080$3" -H "Authorization: Bearer $1" ${4:+--json "$4"}; }
field() { python3 -c "import json, sys; print(json.load(sys.stdin)['$1'])"; }
enter() { curl -s "127.0.0.1:8080/$1" -d "name=$2&password=a+long+password" | field token; }

cora=$(enter login cora); nia=$(enter join nia); ann=$(enter join ann)
north=$(api $cora POST /shelters '{"name": "North", "address": "1 Main St",
  "hours": {"opens": "17:00", "return_by": "20:00", "closes": "23:00"}}' | field id)
api $cora PUT /people/$(api $nia GET /me | field id)/role "{\"shelter\": \"$north\"}"
api $cora PUT /people/$(api $ann GET /me | field id)/role '{"outreach": "East team"}'

api $nia PUT /shelters/$north/rooms/dorm '{"beds": {"standard": 10, "accessible": 2}}'
api $ann POST /requests '{"name": "Wes", "party": {"people": [{"age": 52, "gender": "man"}]},
  "trip": {"minutes": 25}}'
api $nia GET /shelters/$north/guests
```

## How a night goes
A night runs from noon to noon, and is named by the date on which it starts. A request that's made
after the doors have closed waits for noon.

| Status | Meaning |
|-|-|
| `waiting` | It's in line, at `place_in_line`. It's offered beds as soon as some suit it. Nothing is pushed, so workers poll `GET /requests?status=offered` |
| `offered` | `place` is held until `answer_by`, for the team to accept. That's in 30 minutes, or at opening time if that's later, but never after closing time less the journey. The shelter isn't told who it's for |
| `paused` | The offer wasn't answered, or the team paused the party. It gets no more offers until it rejoins, at its old place in line, and is erased after 30 days |
| `reserved` | `place` is held until `arrive_by`. For new beds, that's when the party can be there, or opening time if that's later, plus the shelter's grace, and never past closing unless it's excused |
| `checked_in` | They're in for tonight. At noon they become `reserved` again until the shelter's `return_by`, or `waiting` if their room isn't open that night |
| `missed` | The beds were released. The party gets no more offers until it rejoins, at its old place in line |
| `checked_out`, `canceled` | It's over |

**There's nothing to accept** if a party gets beds by its own new request, `rejoin` or `decline`. It's
`reserved` at once.

**Correct a party in place** with `PUT /requests/:id/party`, until it has checked in or the request is
over (409 `wrong_status`). It keeps its place in line, and if it's waiting, it's offered any beds that
now suit it. If it holds beds, they're fitted to it within that shelter and until the same time, so
read `place` in the reply. Otherwise it gets one of these 409s, and nothing changes:

| `error` | Why |
|-|-|
| `not_admitted` | The shelter's conditions rule the corrected party out |
| `no_beds` | None of its rooms both admits the party and has beds for all of it |
| `beds_elsewhere` | It would take an accessible bed that it doesn't need, and another shelter could spare that. One in another room counts as taken whatever the party gives up, unless it could have stayed in its own room with no more than it holds |

To go on after one, `pause` the request, correct the party and `rejoin`. That gives up its beds, but
keeps its place in line and rules out no shelter.

**Declare a cold night before noon** if you can, so that those in overflow keep their beds. A party
whose room is shut goes back to its place in line, where someone who asked earlier may get them. If
it gets beds at the same shelter that night, it's `reserved` at once, until the usual time for new beds
or `return_by`, whichever is later.

**Putting off the opening holds the beds.** When staff move `opens` later, to a time that's still to
come that night, each reservation there is held until at least the new `return_by`. That's the limit:
offers keep their `answer_by`, and no other change of hours moves a time that's been agreed. So after
changing only `return_by` or `closes`, excuse each guest who should have longer.

**Staff have 30 minutes after an outage** to check in whoever came while the server was down. When it
starts, each reservation that was open is held for at least that long, even past closing or noon, and
its `arrive_by` shows the new time. After that, a bed that hasn't been claimed goes to the line. If the
outage spanned noon, last night's guests get the shelter's own grace instead, which may be shorter. An
offer keeps its `answer_by`, and if that passed during the outage, the party is `waiting` again.

**To correct `TIME_ZONE`,** start the server again. Guests who are checked in stay so until the next
noon in the new zone, and are then renewed as usual. Times that have been agreed stay as they are.

## Routes
Anyone can `POST /join` and `POST /login` with a `name` and `password`, and gets a bearer token. That
allows only `GET /me`, `POST /logout` and `POST /password` (`password`, `new_password`) until a
coordinator gives them a role.

| Who | Route | What it does |
|-|-|-|
| Coordinator | `GET /people` | Lists accounts |
| | `PUT`, `DELETE /people/:id/role` | Gives `{"outreach": TEAM_NAME}` or `{"shelter": ID}`, or takes it away. `DELETE` also removes another coordinator, and gets 409 for yourself |
| | `POST /shelters` | Adds a *shelter* |
| | `PUT`, `DELETE /cold-nights/:date` | Opens every overflow room for that night, or stops filling them |
| A shelter's staff | `PUT /shelters/:id` | Replaces the *shelter* |
| | `PUT`, `DELETE /shelters/:id/rooms/:name` | Adds, replaces or removes a *room* |
| | `GET /shelters/:id/guests` | The guest list |
| | `POST /shelters/:id/guests/:request/check-in`, `check-out` | Guests check in each night, and out when they leave for good |
| | `POST /shelters/:id/guests/:request/excuse` | Agrees a later `arrive_by`. For a guest who is checked in, it's for the next night |
| Outreach worker | `POST /requests` | Takes a `name`, a `note` for the shelter if you like, a *party* and a *trip* |
| | `GET /requests`, `GET /requests/:id` | The team's requests, newest first. `?status=` lists only those with one status |
| | `POST /requests/:id/accept` | Reserves the offered beds, with the journey counted from now. It may take `{"minutes": 10}`, for this journey only. It gets 409 `too_late` if the party couldn't arrive before closing |
| | `POST /requests/:id/pause` | Pauses a waiting, offered or reserved party, even if its stay has been renewed. It leaves any guest list, and its beds go to the line |
| | `POST /requests/:id/cancel` | Gives up the beds or the place in line |
| | `POST /requests/:id/decline` | Turns down this shelter, and keeps the place in line |
| | `POST /requests/:id/rejoin` | Gives a waiting, paused or missed request a new *trip* |
| | `PUT /requests/:id/party` | Replaces the *party* of a waiting, offered, reserved, paused or missed request |
| Any of those | `GET /shelters`, `GET /shelters/:id/rooms`, `GET /cold-nights` | Hours, conditions and counts, with no names |

- A **shelter** has a `name`, an `address`, `hours` (`opens`, `return_by`, `closes`, and
  `grace_minutes`, which is 30 by default) and optional `conditions`.
- A **room** has `beds` (`standard`, `accessible`), and optionally `use` (`regular`, `overflow` or
  `closed`), `is_private` (one party at a time) and `conditions` of its own.
- **Conditions** are any of `min_age`, `max_age`, `genders`, `min_party_size`, `allows_pets` and
  `requires` (`sober`, `photo_id`, `local_resident`, `veteran`). By default everyone is admitted.
- A **party** has `people`, each with an `age`, a `gender` (`woman`, `man` or `other`) and optionally
  `needs_accessible_bed`. It may have `has_pet`, and `meets`, which lists the requirements it meets.
- A **trip** has the travel time in `minutes`, or by shelter id in `minutes_to`, or both. It may have
  `avoid`, a list of shelter ids, and `leaves_at`. Moments are in RFC 3339.

Lists of people, requests and guests take `?limit=`, and `?from=` with the last page's `next`. Send an
`idempotency-key` header to make a retry safe. A city can have 100 shelters of 50 rooms each, and
10,000 open requests of up to 20 people. A request is open while it's in line, has an offer or is on
a guest list.

## What's proved, checked and tested
The proofs assume that the store works. They're about changes that are saved: one that panics or is
refused saves nothing, and that valid requests are accepted is only tested.

The first list below is proved of every route. Most of the rest is proved of one step, such as an
acceptance or a correction. That each request reaches the right step, with what the caller sent, is
only tested.

**Proved for every route and job,** and also checked on every change (src/guards.stet):
- No room has more beds held than it has, and no private room is shared (src/occupancy.stet). The proof
  is that each room's counts stay equal to its bookings, if they were at first, as in a new city. That
  the counts are within the room's beds is checked whenever a `Room` is made.
- A reserved bed isn't released, moved or given an earlier time before its arrival time, unless the
  party's own team pauses or cancels the request, or rules that shelter out. If that team corrects the
  party, it may have other beds in the same shelter, and no earlier time. Until its time, only the
  shelter's staff can check the party in. Their word is taken for that, and they can then check it out.
- An offer keeps its beds and its `answer_by` until that time, unless the party's own team accepts it,
  pauses or cancels the request, or rules that shelter out. If that team corrects the party, it may have
  other beds in the same shelter, until the same time. No change takes a party from `offered` to
  `missed`, or erases its request, whose id is its place in line.
- A guest who is checked in keeps the same beds, and any time that's been excused, until their night
  ends or their shelter checks them out. Only a start brings that end forward, as below.
- When the night ends, they keep beds in that shelter if their room is open or an excused time is still
  to come, and aren't due before that time. From then on, their team may pause, cancel or rule the
  shelter out. Otherwise they go back to the line, but that's only tested.
- A waiting party doesn't leave the line unplaced, unless its own team cancels or pauses it.
- A request keeps its team, and only that team changes its party. It's saved and erased along with its
  trip and its name.
- Only its staff change a shelter or its rooms' plans.

**Proved of giving a party beds,** in each of the three ways below (src/fairness.stet). The whole party
gets beds in one open room that admits it, with an accessible one for each person who needs it. That
goes by the conditions and hours at that moment. If a shelter changes them later, the beds stay held,
even for a party that it no longer admits or that can't arrive while it's open.
- *Beds for the line* are free, in a shelter that admits the party and that it hasn't ruled out. They
  include an accessible bed that isn't needed only if no suitable room in the city could have given
  more standard beds.
  - If they're offered, the team has 30 minutes to answer, or until opening time if that's later. It has
    less only if the party couldn't get there after that. An answer that's in time leaves time for the
    journey.
  - If they're reserved at once, the party can make its arrival time, and the doors are open then.
  - If the request says that its room in that shelter shut that night, they're reserved at once, and the
    party isn't due before `return_by`.
- *A latecomer* is found beds at the shelter that they missed if, and only if, it admits them and has
  a room that suits them. The beds are free, and include an accessible one that isn't needed only if
  none of its suitable rooms could have given more standard beds.
- *A move at renewal* stays within the shelter, keeps the arrival time and uses fewer accessible beds.
  It goes into overflow only from overflow. That everyone who could be moved is moved, and ahead of
  those who asked later, is only tested.

**Proved of an acceptance:** it's refused only if there's no offer or the party can't arrive before
closing. The party keeps the same beds, with an arrival time that it can make while the doors are open,
and never before `return_by` if its room there shut that night. That the team's `minutes` take the
trip's place is only tested.

**Proved of a pause:** it's refused only if the party is neither waiting, offered nor reserved. The
request keeps its id, which is its place in line, and its trip, so no shelter is ruled out.

**Proved of a correction:** one that's refused changes nothing. One that's made stores the party that was
sent under the same id, which is its place in line, and changes no trip, name or note, and no other party.
- A waiting, paused or missed party is never refused. A waiting one stays in line or gets beds for the
  line, as above. The others keep their status, and the time at which they're erased.
- An offer or a reservation stays one, in the same shelter and until the same time. If the party has
  changed, the shelter and the room admit it, everyone has a bed that they can use, and a shut room gives
  it no more beds than it held there.
- If its beds, its size or its need for accessible beds have changed, it has an accessible bed that it
  doesn't need only if no suitable regular room in that shelter had more standard beds free.
- If the party has changed, it has an accessible bed that it doesn't need only if no suitable room in
  the city had more standard beds free. The exception is a party that could have stayed in its room
  with no more accessible beds than it held. It may have up to that many, even if another shelter has
  standard beds.

For a party that holds beds, these are only tested: that it's refused only when it has to be, and with
the right reason, that it stays in its own room if it can, and that it gives up a spare accessible bed
before a standard one.

**Proved of a change of hours:** if it puts off the opening to a time that's still to come that night,
each reservation there keeps its beds, and is due at the new `return_by`, or at its own time if that's
later. No other offer or reservation changes.

**Proved of a start:** when the server first catches up, each reservation keeps its beds, and is due 30
minutes later, or at its own time if that's later. Nobody is paused, and an offer whose time is still to
come stays as it is. A guest whose night was to end at another zone's noon stays checked in, with the
same beds and any excused time, until tonight ends in this one. That the server does this as soon as it
starts is only tested.

**Proved of renewal:** the time that a guest is given to return is never before the shelter's
`return_by`. If the stay is renewed within a minute of noon, and `return_by` is at least a minute off,
it's just that time or an excused one. A renewal leaves them checked in only if the doors have closed
and no excused time is still to come.

**Proved of the line,** even if the clock or `TIME_ZONE` is corrected:
- A party in line is given beds only when no free bed suits anyone who's waiting and asked earlier.
- A guest who's moved at renewal, a latecomer or a corrected party gets beds only in a room that, just
  then, suits nobody who's waiting and asked earlier.
- A change ends with nobody waiting whom a free bed suits.

Giving or taking a role, adding a shelter and erasing a request are outside this proof, since they free
no beds. Who asked earlier goes by the order of requests' ids, which comes from the store.

**Proved of privacy:** a party's name and note can be read only through two lookups in src/access.stet.
What those return, or how they refuse, doesn't depend on the name or note, except for the party's own
team and the staff of the shelter whose list it's on (src/privacy.stet). An offer doesn't put it on
a list. That routes pass the real caller, and keep the rest of a booking as private, is only tested.

**Only checked on every change:** that only coordinators change roles and cold nights, that whoever
removes a coordinator remains one, that a request says where and when its room last shut, that a party
joins a guest list only in a change by its own team or where its room shut that night, and the limits
on a city's size. It's proved that every request that's waiting or has a deadline counts toward its
limit.

**Only tested:**
- which night it is, which moments are noons, and when a shelter's doors open and close, which the
  proofs take as given
- that a check-in lasts until the next noon
- that a shelter that's been ruled out stays so when the party rejoins
- that a party that missed its bed stays on the guest list until noon, even after a change of zone
- that the jobs run, and act on all that's due, so that an unanswered offer ends, a missed bed is
  released, a stay is renewed and an old request is erased on time
- that a team's change reserves beds at once only for the request that it's about
- the exact arrival time for new beds or a late renewal, the choice between rooms that spare as many
  accessible beds, and which excuses are accepted
- that an account with no role, such as a coordinator who's been removed, is refused by every route
  that shows or changes the city
- what a reply shows, such as `place_in_line` or a list by status, and surviving crashes and races

Beside the scenes, src/random_city.tests sends random requests to the server and compares it with a
model after each one, with outages between them. src/random_noon.tests compares crowded cities with that
model as they're renewed. src/privacy.tests looks for six kinds of secret in all that outsiders are
sent, and src/main.tests tries each route as each kind of caller, including accounts that have no role.
Those leave out `POST /password`, which has its own scenes.
slow/full_city.py runs the largest city.
