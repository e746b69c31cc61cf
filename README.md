# Shelter Beds for Tonight

An HTTP service that books beds across a city's shelters. An outreach worker asks for beds, and is
told at once either a room and an arrival time, or a place in line. Stays are renewed each noon, and a
bed that isn't claimed in time goes to the first in line who can still reach it. NOTES.md has the
rules, and the open questions.

## Running it

    stet build
    TIME_ZONE=America/Chicago COORDINATOR_NAME=cora COORDINATOR_PASSWORD='a long password' tmp/main

`TIME_ZONE` is the city's, as a name or a POSIX rule. The other two add a coordinator, once for each
name. It listens on `HOST` and `PORT` (127.0.0.1:8080), and keeps its data in `DATA` (./data). The data
isn't encrypted and has guests' names in it, so use an encrypted disk, and TLS in front of the server.

This opens a shelter and books a bed:

```sh
api() { curl -s -X "$2" "127.0.0.1:8080$3" -H "Authorization: Bearer $1" ${4:+--json "$4"}; }
field() { python3 -c "import json, sys; print(json.load(sys.stdin)['$1'])"; }
enter() { curl -s "127.0.0.1:8080/$1" -d "name=$2&password=a+long+password" | field token; }

cora=$(enter login cora); nia=$(enter join nia); ann=$(enter join ann)
north=$(api $cora POST /shelters '{"name": "North", "address": "1 Main St",
  "hours": {"opens": "17:00", "return_by": "20:00", "closes": "23:00"}}' | field id)
api $cora PUT /people/$(api $nia GET /me | field id)/role "{\"shelter\": \"$north\"}"
api $cora PUT /people/$(api $ann GET /me | field id)/role '{"outreach": "East team"}'

api $nia PUT /shelters/$north/rooms/dorm '{"beds": {"standard": 10, "accessible": 2}}'
api $ann POST /requests '{"name": "Wes", "party": {"people": [{"age": 52, "gender": "man"}]},
  "trip": {"minutes": 25}}'
api $nia GET /shelters/$north/guests
```

## How a night goes
A night runs from noon to noon, and is named by the date on which it starts. A request that's made
after the doors have closed waits for noon.

| Status | Meaning |
|-|-|
| `waiting` | It's in line, at `place_in_line`. It's given beds as soon as some suit it. Nothing is pushed, so workers poll `GET /requests` |
| `reserved` | `place` is held until `arrive_by`. That's when the party can be there, or opening time if that's later, plus the shelter's grace, and never past closing unless it's excused |
| `checked_in` | They're in for tonight. At noon they become `reserved` again until the shelter's `return_by`, or `waiting` if their room isn't open that night |
| `missed` | The beds were released. The party gets no more offers until it rejoins, at its old place in line |
| `checked_out`, `canceled` | It's over |

## Routes
Anyone can `POST /join` and `POST /login` with a `name` and `password`, and gets a bearer token. That
allows only `GET /me`, `POST /logout` and `POST /password` (`password`, `new_password`) until a
coordinator gives them a role.

| Who | Route | What it does |
|-|-|-|
| Coordinator | `GET /people` | Lists accounts |
| | `PUT`, `DELETE /people/:id/role` | Gives `{"outreach": TEAM_NAME}` or `{"shelter": ID}`, or takes it away |
| | `POST /shelters` | Adds a *shelter* |
| | `PUT`, `DELETE /cold-nights/:date` | Opens every overflow room for that night, or stops filling them |
| A shelter's staff | `PUT /shelters/:id` | Replaces the *shelter* |
| | `PUT`, `DELETE /shelters/:id/rooms/:name` | Adds, replaces or removes a *room* |
| | `GET /shelters/:id/guests` | The guest list |
| | `POST /shelters/:id/guests/:request/check-in`, `check-out` | Guests check in each night, and out when they leave for good |
| | `POST /shelters/:id/guests/:request/excuse` | Agrees a later `arrive_by`. For a guest who is checked in, it's for the next night |
| Outreach worker | `POST /requests` | Takes a `name`, a `note` for the shelter if you like, a *party* and a *trip* |
| | `GET /requests`, `GET /requests/:id` | The team's requests, newest first |
| | `POST /requests/:id/cancel` | Gives up the beds or the place in line |
| | `POST /requests/:id/decline` | Turns down this shelter, and keeps the place in line |
| | `POST /requests/:id/rejoin` | Gives a waiting or missed request a new *trip* |
| Any of those | `GET /shelters`, `GET /shelters/:id/rooms`, `GET /cold-nights` | Hours, conditions and counts, with no names |

- A **shelter** has a `name`, an `address`, `hours` (`opens`, `return_by`, `closes`, and
  `grace_minutes`, which is 30 by default) and optional `conditions`.
- A **room** has `beds` (`standard`, `accessible`), and optionally `use` (`regular`, `overflow` or
  `closed`), `is_private` (one party at a time) and `conditions` of its own.
- **Conditions** are any of `min_age`, `max_age`, `genders`, `min_party_size`, `allows_pets` and
  `requires` (`sober`, `photo_id`, `local_resident`, `veteran`). By default everyone is admitted.
- A **party** has `people`, each with an `age`, a `gender` (`woman`, `man` or `other`) and optionally
  `needs_accessible_bed`. It may have `has_pet`, and `meets`, which lists the requirements it meets.
- A **trip** has the travel time in `minutes`, or by shelter id in `minutes_to`, or both. It may have
  `avoid`, a list of shelter ids, and `leaves_at`. Moments are in RFC 3339.

Lists of people, requests and guests take `?limit=`, and `?from=` with the last page's `next`. Send an
`idempotency-key` header to make a retry safe. A city can have 100 shelters of 50 rooms each, and
10,000 open requests of up to 20 people.

## What's proved, checked and tested
**Proved,** of the functions that choose a room from a list of free beds:
- A party is offered beds whenever a room in the list suits it. They're all in one room, they're
  among its free beds, and there's an accessible one for each person who needs it.
- The shelter and the room both admit the party, and the arrival time is one that it can make while
  the doors are open.
- It takes an accessible bed that it doesn't need only if no suitable room could have given it more
  standard beds.

Building that list, saving the choice, and working out the night's opening times are only tested.

It's also proved that a party's name and note are read from the store only for a member whose role is
in the team that owns them, or in the shelter whose list the party is on. That routes pass the real
caller, and keep the rest of a booking as private, is only tested.

**Checked on every change,** which isn't saved if it fails (src/guards.stet, and the types `Room` and
`Booking`):
- No room has more beds held than it has, and a party holds all its beds in one room or none.
- A reserved bed isn't released, moved or given an earlier time before its arrival time, and a waiting
  party doesn't leave the line unplaced, unless the party's own team does it.
- Only coordinators change roles and cold nights, and only its staff change a shelter and its rooms.

**Only tested:** the order of the line, reoffers, renewals, excuses for the next night, overflow,
clock changes, erasing, and surviving crashes and races. Beside the scenes, src/random_city.tests looks
for each harm after every step of a random city. slow/full_city.py runs the largest city.
