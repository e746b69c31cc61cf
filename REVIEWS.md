# Reviews

## 9 January 2027, at ffed7ae
One bug was found. In every case below, the city is in UTC and it's 1 March. A shelter opens at 17:00,
has `return_by` 20:00, closes at 23:00 and gives 30 minutes' grace. A party is one adult who's 20
minutes away, unless the case says otherwise.

### Bug: at noon, a guest who asked later is moved into the beds that the first in line needs
**Input.** North has two regular rooms: `family`, with two standard beds, and `ground`, with one
accessible bed. Nobody needs an accessible bed.
1. At 18:00 a couple asks, gets `family` and checks in.
2. A mother and her child ask. They're `waiting` at place 1.
3. Wes asks, gets `ground` and checks in.
4. At 08:00 on 2 March the couple is checked out. The doors are closed, so the line waits for noon.
5. Look at both requests at 12:02.

**Right answer.** The mother and child are `offered` both beds in `family`, and Wes is renewed in
`ground`. At noon that room is free and suits them, and they asked before he did. Rule 6 in NOTES.md
says that nobody loses such a bed to someone who asked later. README.md called it proved that "a party
is given beds only when no free bed suits anyone who's waiting and asked earlier". NOTES.md also says
that a guest is moved at renewal "if a better place is free", but that isn't among the rules that must
always hold, and makes no exception to them.

**What it did.** Wes is `reserved` in `family`. The mother and child are still `waiting` at place 1,
while two beds are empty, one in each room. If Wes is checked out before noon, they get the offer.
It was seen in a simulated scene, and on the built server across a real noon.

It needn't be a family. Give North one standard bed, and one accessible bed in a room for women. A man
is first in line, and a woman who asked after him has the accessible bed. The standard bed's guest
leaves at 08:00. At noon she's moved into it, he's still `waiting`, and the accessible bed is empty.

### For the owner to decide
Each of these was seen, and is as NOTES.md, README.md or a ticket says. Each could still hurt someone.
1. **A party can be reserved beds that the service has been told it can't use.** Bo is offered North's
   only bed, a standard one. His worker corrects him to need an accessible bed, and gets 409 `no_beds`.
   Nothing records that, so a teammate's `accept` gets 200, and sends him there. Likewise, a woman's
   offer can still be accepted after the shelter has changed to men only. Both go against the aim of
   rule 5. Should `accept` refuse these, or warn?
2. **New hours leave times that nobody can keep.** Wes is renewed until 20:00. At 13:00 North changes
   to open at 21:00, with `return_by` 22:00. At 20:00, before the doors open, he's `missed` and his bed
   is offered to the next in line. That would happen to every guest, unless staff excuse each one. And if
   North changes to close at 21:00, a party that sets off at 22:00 is still `reserved` until 22:50.
   Should a later opening move those times, and should staff be told who can no longer arrive?
3. **An offer of a few seconds takes a party out of the line.** A bed comes free at about 22:39:55.
   Bo is offered it until 22:40 and is `paused`, and then Cy, 19 minutes away, until 22:41. At 12:05
   the next day both are still `paused`, and a newcomer gets the bed. Should an offer that closing time
   cut short leave the party `waiting`?
4. **A correction can leave an accessible bed with someone who doesn't need it.** Wes is reserved
   North's only bed, an accessible one, and is then corrected to have no such need. South has five free
   standard beds, and Bo, who needs the accessible one, is waiting. Wes keeps it, and is renewed in it
   at noon. SPEC.md gives it to him "only when no other suitable bed is free". Should this get
   `beds_elsewhere`, at least while someone who needs the bed is waiting?
5. **Reporting that a child has joined can cost a party that shelter for good.** This is the open
   question in NOTES.md. The correction gets `no_beds`, and its message says to decline. After that,
   North adds three beds, and the party is still `waiting`, even when it rejoins. The message doesn't
   say that declining rules the shelter out.
6. **Last night's overflow guest can end up paused, beside their own empty bed.** At noon Wes's room is
   shut, and he's offered a bed at South. The night is declared cold at 14:00. Nobody finds him, so he's
   `paused` at 17:00. At 19:00 he's at North's door, his bed is free, and checking him in gets 404.
   Only his team can get him in, by a `rejoin`.
7. **After an outage that spans noon, staff may have less than 30 minutes.** North gives 5 minutes'
   grace, and Wes is staying there. The server is down from 11:00 to 21:00, so he can't be checked in
   when he returns. At 21:05 he's `missed`, and the bed that he's in is offered to Bo.

### What was tried, and held
- **On the built server:** each kind of caller on private routes, odd names and room names, misspelled
  and repeated fields, the ends of the calendar, cursors from another list, and idempotency keys that
  were repeated, reused and sent after a kill. A stranger who had joined under a new coordinator's name
  gained nothing.
- **67,000 random calls, eight at a time, across a real noon and three kills.** None got a 5xx. Between
  batches, rooms' counts matched the requests, every room admitted its parties, and nobody waited for a
  free bed that suited them while the doors were open.
- **Data:** files from two earlier releases opened unchanged, and a second server on the same folder
  was refused. A journal cut short after a clean stop was refused. After a kill it was taken for a torn
  write, which was logged.
- **In simulated scenes:** the clock set back across a restart, the clock a day ahead, the spring change
  in Chicago, and an outage of 40 days.
- **Size:** slow/full_city.py passed. With 9,900 families waiting, and 5,000 rooms that each fall one
  bed short of them, a change that frees a bed took 0.5 s.

## 9 January 2027, a second review, at 3fe5510
This one looked where the first didn't, and found two more bugs. The code hasn't changed, so the first
review's bug is still open. The cases have the same date, hours and parties as above.

### Bug: after `TIME_ZONE` is corrected, a guest who's checked in loses their bed in the night
**Input.** The city is Chicago, but the server was started with `TIME_ZONE=UTC`. North closes at 07:00,
and has one standard bed. These times are Chicago's.
1. At 19:00 Wes asks, and is checked in. Bo asks, and is `waiting`.
2. At 20:00 the server is started again, with `TIME_ZONE=America/Chicago`.
3. Look at both requests at 06:31 on 2 March.

**Right answer.** Wes still has his bed, and isn't due again until `return_by` that evening. Bo is
`waiting`. Rule 3 in NOTES.md says that a guest who's checked in keeps their beds for the night, unless
their shelter checks them out. README.md says that they're "in for tonight", and are then renewed until
`return_by`. NOTES.md allows for a change of zone, and nobody agreed to a time of 06:30.

**What it did.** At 06:00, while `GET /shelters` still gave the night as 1 March, Wes became `reserved`
until 06:30. Then he was `missed`, and the bed that he was in was `offered` to Bo. Bo's `accept` got 200,
checking Wes in got 409 `no_beds`, and at noon he was still `missed`. Nothing in the case is special to
Wes, so expect it for every guest of a shelter whose doors are open at the old zone's noon. It was seen
in a simulated scene, and on the built server with other hours.

### Bug: a correction takes an accessible bed that isn't needed, while standard ones are free
**Input.** North has two rooms with one accessible bed each: `women` admits only women, and `men` only
men. South has five standard beds, for men.
1. At 18:00 Wes, who doesn't need an accessible bed, is entered as a woman by mistake. He's `reserved`
   in `women`, which is the only bed that suits that party.
2. His worker corrects his gender to `man`.
3. Bo, a man who needs an accessible bed, asks.

**Right answer.** The correction gets 409 `beds_elsewhere`, and Bo is `reserved` in `men`. SPEC.md and
rule 4 give an accessible bed to someone who doesn't need it "only when no other suitable bed is free".
README.md gives that error when a party "would take an accessible bed that it doesn't need, and another
shelter could spare that". It also calls it proved that a party gains such a bed only if no suitable room
in the city had more standard beds free. NOTES.md's line on this refusal only counts accessible beds,
and Wes has one before and after, but it makes no exception to rule 4. Unlike in the first review's
question 4, this isn't a bed that he already held.

**What it did.** The correction got 200, and Wes was given the accessible bed in `men`, with South's
five beds free. Bo was `waiting`, since the bed that Wes gave up is no use to him. At noon the next day
Wes was renewed there, and Bo was still `waiting`. It was seen in a simulated scene, and up to Bo's
request on the built server.

### For the owner to decide
Each of these was seen, and breaks no rule as it's written. They're numbered on from the first review's.

8. **A full or failing disk gives away a bed that someone is in.** Wes is due at 18:50, and comes at
   18:20. The disk is full, so checking him in gets 507. At 19:00 there's room again, and checking him in
   at once gets 409 `no_beds`: he's `missed`, and Bo is `offered` his bed. A disk whose syncs fail for
   that long also leaves him `missed`. NOTES.md says that a full disk isn't an outage, but names only
   the cost to offers. Should staff get the same 30 minutes as after a start?
9. **A second `decline` rules out a shelter that nobody has seen.** Wes is `reserved` at North. A
   `decline` reserves South, and a repeat with no `idempotency-key`, as from a teammate, declines South.
   He's `waiting` beside both empty beds, and a `rejoin` lifts neither. Only a new request does, at the
   back of the line. Should `decline` be able to name its shelter?
10. **The 30 minutes after a start can pass while the shelter is shut.** The server is down from 18:10
    until 10:00 the next day, so Wes can't be checked in for the night. He's due at 10:30, and is then
    `missed`. At noon Bo is offered the bed, and that evening checking Wes in gets 404. Should the 30
    minutes count from when the doors next open?
11. **An outage can use up all but seconds of an offer.** Bo is offered a bed at 18:00, just as the server
    goes down. It starts a few seconds before his `answer_by`, and he's then `paused`. Had it started a
    minute later, he'd have had a fresh offer. Should a start give open offers some time too?
12. **An offer of an accessible bed stands after a standard one comes free in the same room.** Wes is
    offered it at 19:00, and doesn't need it. Bo, behind him, does. A standard bed comes free at 19:01,
    and Wes's `accept` at 19:10 still reserves the accessible one. Bo waits beside an empty bed. Should
    an offer be moved within its room, when that frees an accessible bed?
13. **Two refusals mislead.** A guest comes back a minute after `return_by`, to a room that no longer
    admits him. Checking him in gets "Their beds were released, and none are left", with three free. And
    correcting a party that has checked in gets "tell the shelter's staff", but they have no way to
    correct it either, so a child who joins it can't be added until noon.
14. **A stranger can join under a name that looks like a colleague's.** `Cora` is refused beside `cora`,
    but `cоra` with a Cyrillic `о` isn't. A coordinator who picks an account from `GET /people` by its
    name could give a stranger a guest list. Should README.md say to get the id from the person?

### What was tried, and held
- **On the built server:** README.md's example, odd hours and trips, team names with NUL bytes in them,
  and paging through people, guests and requests, even while each page's last request was canceled. A
  changed password outlasted a start with the old one set, and a removed coordinator wasn't brought back
  by their name in another case. A mistyped `TIME_ZONE` was refused. No guest's name reached the log.
- **Time zones:** 57,000 nights around the changes of clocks from 2027 on, from all 598 zones. Each held
  its own moment, and had its times in order.
- **In simulated scenes:** a full or failing disk across noon, and after a start. Neither let a newcomer
  jump the line or cut the 30 minutes short. Also a clock set back by three days, removing a room as its
  last bed is released, and repeating a keyed request after a change of team, which showed no name.
- **Size:** 9,900 stays in accessible beds, beside 19 families whose moves each depend on another's, were
  renewed in 5 s. With 9,900 families waiting on 5,000 rooms that have the most conditions, the first and
  last of 40 missed beds were each released within 2 s of their time.
