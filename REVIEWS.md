# Reviews

## 9 January 2027, at ffed7ae
One bug was found. In every case below, the city is in UTC and it's 1 March. A shelter opens at 17:00,
has `return_by` 20:00, closes at 23:00 and gives 30 minutes' grace. A party is one adult who's 20
minutes away, unless the case says otherwise.

### Bug: at noon, a guest who asked later is moved into the beds that the first in line needs
**Input.** North has two regular rooms: `family`, with two standard beds, and `ground`, with one
accessible bed. Nobody needs an accessible bed.
1. At 18:00 a couple asks, gets `family` and checks in.
2. A mother and her child ask. They're `waiting` at place 1.
3. Wes asks, gets `ground` and checks in.
4. At 08:00 on 2 March the couple is checked out. The doors are closed, so the line waits for noon.
5. Look at both requests at 12:02.

**Right answer.** The mother and child are `offered` both beds in `family`, and Wes is renewed in
`ground`. At noon that room is free and suits them, and they asked before he did. Rule 6 in NOTES.md
says that nobody loses such a bed to someone who asked later. README.md called it proved that "a party
is given beds only when no free bed suits anyone who's waiting and asked earlier". NOTES.md also says
that a guest is moved at renewal "if a better place is free", but that isn't among the rules that must
always hold, and makes no exception to them.

**What it did.** Wes is `reserved` in `family`. The mother and child are still `waiting` at place 1,
while two beds are empty, one in each room. If Wes is checked out before noon, they get the offer.
It was seen in a simulated scene, and on the built server across a real noon.

It needn't be a family. Give North one standard bed, and one accessible bed in a room for women. A man
is first in line, and a woman who asked after him has the accessible bed. The standard bed's guest
leaves at 08:00. At noon she's moved into it, he's still `waiting`, and the accessible bed is empty.

### For the owner to decide
Each of these was seen, and is as NOTES.md, README.md or a ticket says. Each could still hurt someone.
1. **A party can be reserved beds that the service has been told it can't use.** Bo is offered North's
   only bed, a standard one. His worker corrects him to need an accessible bed, and gets 409 `no_beds`.
   Nothing records that, so a teammate's `accept` gets 200, and sends him there. Likewise, a woman's
   offer can still be accepted after the shelter has changed to men only. Both go against the aim of
   rule 5. Should `accept` refuse these, or warn?
2. **New hours leave times that nobody can keep.** Wes is renewed until 20:00. At 13:00 North changes
   to open at 21:00, with `return_by` 22:00. At 20:00, before the doors open, he's `missed` and his bed
   is offered to the next in line. That would happen to every guest, unless staff excuse each one. And if
   North changes to close at 21:00, a party that sets off at 22:00 is still `reserved` until 22:50.
   Should a later opening move those times, and should staff be told who can no longer arrive?
3. **An offer of a few seconds takes a party out of the line.** A bed comes free at about 22:39:55.
   Bo is offered it until 22:40 and is `paused`, and then Cy, 19 minutes away, until 22:41. At 12:05
   the next day both are still `paused`, and a newcomer gets the bed. Should an offer that closing time
   cut short leave the party `waiting`?
4. **A correction can leave an accessible bed with someone who doesn't need it.** Wes is reserved
   North's only bed, an accessible one, and is then corrected to have no such need. South has five free
   standard beds, and Bo, who needs the accessible one, is waiting. Wes keeps it, and is renewed in it
   at noon. SPEC.md gives it to him "only when no other suitable bed is free". Should this get
   `beds_elsewhere`, at least while someone who needs the bed is waiting?
5. **Reporting that a child has joined can cost a party that shelter for good.** This is the open
   question in NOTES.md. The correction gets `no_beds`, and its message says to decline. After that,
   North adds three beds, and the party is still `waiting`, even when it rejoins. The message doesn't
   say that declining rules the shelter out.
6. **Last night's overflow guest can end up paused, beside their own empty bed.** At noon Wes's room is
   shut, and he's offered a bed at South. The night is declared cold at 14:00. Nobody finds him, so he's
   `paused` at 17:00. At 19:00 he's at North's door, his bed is free, and checking him in gets 404.
   Only his team can get him in, by a `rejoin`.
7. **After an outage that spans noon, staff may have less than 30 minutes.** North gives 5 minutes'
   grace, and Wes is staying there. The server is down from 11:00 to 21:00, so he can't be checked in
   when he returns. At 21:05 he's `missed`, and the bed that he's in is offered to Bo.

### What was tried, and held
- **On the built server:** each kind of caller on private routes, odd names and room names, misspelled
  and repeated fields, the ends of the calendar, cursors from another list, and idempotency keys that
  were repeated, reused and sent after a kill. A stranger who had joined under a new coordinator's name
  gained nothing.
- **67,000 random calls, eight at a time, across a real noon and three kills.** None got a 5xx. Between
  batches, rooms' counts matched the requests, every room admitted its parties, and nobody waited for a
  free bed that suited them while the doors were open.
- **Data:** files from two earlier releases opened unchanged, and a second server on the same folder
  was refused. A journal cut short after a clean stop was refused. After a kill it was taken for a torn
  write, which was logged.
- **In simulated scenes:** the clock set back across a restart, the clock a day ahead, the spring change
  in Chicago, and an outage of 40 days.
- **Size:** slow/full_city.py passed. With 9,900 families waiting, and 5,000 rooms that each fall one
  bed short of them, a change that frees a bed took 0.5 s.
