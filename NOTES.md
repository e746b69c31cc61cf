# Notes

## What must always hold
1. A bed that's promised or offered is really there: no bed is held for two people at once.
2. A family is placed together, in one room, or it waits.
3. Held beds stay held until their time, unless the party gives them up, whatever becomes of the
   shelter's hours, the room or the cold night. An offer's time is `answer_by`. A reservation's is
   `arrive_by`, including one that's been excused for the next night. A guest who's checked in has the
   night, even if the city's zone is corrected, unless their shelter checks them out. A party with an
   offer or a reservation, even a renewed one, can always give it up without ruling out the shelter.
4. A request keeps its first place in line for as long as it exists. It isn't moved back by waiting for
   a room that takes the whole family, by a correction or a pause, by giving up, declining or missing
   beds, or by its room being shut. Nor is it by an unanswered offer, which never makes it `missed`.
5. Nobody waits while a bed that suits them is free, or loses it to someone who asked later, even at
   noon. A paused party isn't waiting.
6. An accessible bed goes to someone who doesn't need it only when no other suitable bed is free.
7. Nobody is sent to a shelter that won't admit them, that has no bed they can use, or that closes
   before they can get there.
8. Unless it's given up, a reservation lasts at least this long:
   - If it was made before a stop, it's held for 30 minutes after the start.
   - If staff move its shelter's opening later, to a time that's still to come that night, it's held
     until the new `return_by`.
   - If the party's room in that shelter shut that night, it's held until `return_by`.
9. Only a shelter's own staff can see its guest list, and an offer doesn't show them a party's name or
   note until its team accepts. An account with no role sees nothing of the city.
10. Only its own team can change a request's party, and a correction that's refused changes nothing.
11. The city always has a coordinator, from the start that adds its first. One who's been removed has
    none of that job's rights.

## Other rules
These are the ones that neither SPEC.md nor README.md gives.

### The line
- Free beds aren't saved up for a waiting family. It gets the first room that fits it, but a bed that it
  can't use goes to someone behind it.
- Someone who needs an accessible bed doesn't go ahead of the line for one. If it's the only suitable
  bed for someone who asked earlier, that person gets it.
- Among suitable rooms, a party gets the one that uses the fewest accessible beds, even if that's an
  overflow room on a cold night. Ties go to the one that shuts the fewest accessible beds in a private
  room, then to regular before overflow, then to the one that shuts the fewest other beds, and then to
  the nearest.
- A child who comes with an adult is exempt from a condition on gender, but not from one on age.
- An acceptance goes by the shelter's hours as they are then, and by the trip's `leaves_at`, even if it
  gives new `minutes`.
- Two requests for the same person aren't noticed, since saying so would give away a guest list.
- A waiting request never expires, and a team has no share of its own of the 10,000. One that leaves
  enough requests open keeps every other from asking, and only that team can cancel them. A paused
  request can't rejoin while the city is at that limit.

### Corrections
- A corrected party keeps the very same beds if its size and its need for accessible beds are as they
  were, and the room admits it. Otherwise it gives up those that it no longer needs, and takes free
  ones. In a room that's shut, it can keep its beds but gets no others.
- It changes room only if its own can't take it, or another would spare an accessible bed. It isn't
  moved from a regular room to an overflow one to spare accessible beds that it already holds.
- A correction goes by the conditions as they are then, even if they've changed since the beds were
  given. But sending the party just as it's stored is never refused for that.

### Stays
- A stay has no maximum length, and is renewed even if the conditions have changed since it began.
- For a renewal or a latecomer at the door, a bed is "suitable" only within that shelter.
- At renewal, a guest in an accessible bed that they don't need is moved if a better place is free, or
  comes free as another guest is moved. Nobody is moved during a night, except by a correction before
  they've checked in.
- A move at renewal takes its turn by when the guest asked. If the room suits a waiting party that asked
  earlier, even one whose own room has just shut, the line is first served as far as that party, from the
  beds that are free then. The guest gets any better place that's left, ahead of all who asked later.
  The rest of the line is served after the moves, so that the beds they free are offered together.
- A party whose room shut has until that shelter's `return_by`, as it is when the beds are given, for
  the whole of that night, even if it has rejoined or declined another shelter since.
- A stay that has been excused for the coming night is renewed even if its room is closed afterward.
  An excuse is refused if the room is already due to be shut that night.
- A party whose bed is held past noon, and that's checked in after noon, is in for the new night, even
  if its room is shut for that night.
- Staff can't cancel a reservation. But they can check a party in before the doors open, or before it
  could be there. Checking it out then frees the beds early, and neither can be undone.

### Hours, clocks and outages
- A later opening is judged against the hours just before the change, in the night that's under way.
  Changing the hours back afterward takes no time away.
- If the clocks repeat one of a shelter's times, the first counts. If they skip it, the jump does.
- If the clock is set back or `TIME_ZONE` is changed, the line is served again within a minute. Setting
  the clock back moves no time that's been agreed.
- After a start in a zone whose noon is different, a party that missed its bed stays on the guest list
  until the first noon there, unless the old zone's noon has already passed.
- Every start gives reservations their 30 minutes, however short the stop. Whoever was already `missed`
  stays so, and offers and renewals that are made at the start keep their own times. If nothing can be
  saved at the start, as on a full disk, it counts as a start when something can be.
- A stay that's renewed late gets the shelter's grace from then, or the time since noon if that's less,
  even past `return_by` or closing. If the doors have already closed, and no excused time is still to
  come, it stays checked in until the next noon.
- A party that misses its bed after an outage counts as missing the night in which the server came back.
- A request is erased 30 days after it's paused, canceled or checked out, or after the end of the
  night that it missed. If the server was down at that night's end, the days count from when it came
  back.

### Shelters and accounts
- A shelter can't be removed. To retire one, close its rooms.
- A coordinator can't hold another role, but could give one to a second account of their own. So
  coordinators have to be trusted with that.
- A coordinator who's been removed stays signed in, and can be given another role. The roles that they
  gave stay. To be a coordinator again, they need a new name.
- A password can't be recovered. Someone who forgets theirs joins under a new name, and is given their
  role again.
