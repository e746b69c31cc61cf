# Notes

## What must always hold
1. A bed that I promise or offer is really there: no bed is held for two people at once.
2. A family is placed together, or keeps its place in line.
3. A bed is never released before its holder's agreed arrival time, unless they give it up. That
   includes a time that's been excused for the next night. A guest who is checked in keeps their beds
   for the night, unless their shelter checks them out, even if the city's zone is corrected.
4. An accessible bed goes to someone who doesn't need it only when no other suitable bed is free.
5. Nobody is sent to a shelter that won't admit them, that has no bed they can use, or that closes
   before they can get there.
6. Nobody waits while a bed that suits them is free, or loses it to someone who asked later, even
   at noon. A paused party isn't waiting.
7. Only a shelter's own staff can see its guest list.
8. After a start, a bed that was reserved before the stop stays held for at least 30 minutes, unless
   it's given up.
9. A party whose room shut, and that's given beds at the same shelter that night, is never due before
   `return_by`.
10. The city always has a coordinator, from the start that adds its first. One who's been removed has
    none of that job's rights.
11. An account with no role sees nothing of the city.
12. Offered beds are held for that party until its team accepts them or gives them up, or `answer_by`
    comes.
13. An unanswered offer never makes a party `missed`, or moves it back in line.
14. An offer never shows a shelter the party's name or note until the team accepts.
15. A correction never costs a party its place in line.
16. Only its own team can change a request's party.
17. A correction that's refused changes nothing.
18. Until it checks in, a party can give up its beds without losing its place in line or ruling out a
    shelter. So can one whose stay has been renewed, until it checks in again.
19. When staff move a shelter's opening later, to a time that's still to come that night, each
    reservation there is held until at least the new `return_by`.

## Other rules
- "Together" means one room. A family that no single room can take waits, even if one shelter has
  enough beds across two rooms.
- Free beds aren't saved up for a waiting family. It keeps its place and gets the first room that fits
  it, but a bed that it can't use goes to someone behind it.
- Someone who needs an accessible bed doesn't go ahead of the line for one. If it's the only suitable
  bed for someone who asked earlier, that person gets it.
- A waiting party's team has to accept an offer by `answer_by`, or the party is paused. Only a party
  that gets beds by its own new request, rejoin or decline, or at the shelter where its room shut that
  night, is reserved at once. Anyone else who gets beds from that decline has an offer.
- An acceptance goes by the shelter's hours as they are then, and by the trip's `leaves_at`, even if it
  gives new `minutes`. Conditions are judged when beds are offered, and not again at the acceptance.
- An offered request counts toward the 10,000. A paused one doesn't, so it can't rejoin while the city
  is at that limit.
- Two requests for the same person aren't noticed, since saying so would give away a guest list.
- A waiting request never expires, and a team has no share of its own of the 10,000. One that leaves
  enough requests open keeps every other from asking, and only that team can cancel them.
- A request keeps its first place in line for as long as it exists, even after it has declined or
  missed a bed, it has been paused, or its overflow room has closed.
- Among suitable rooms, a party gets the one that uses the fewest accessible beds. Ties go to the one
  that shuts the fewest accessible beds in a private room, then to regular before overflow, then to
  the one that shuts the fewest other beds, and then to the nearest.
- A standard overflow bed counts as suitable on a cold night, so it's used before an accessible one.
- A corrected party that holds beds stays in that shelter, with the same `answer_by` or `arrive_by`.
  It keeps the very same beds if its size and its need for accessible beds are as they were, and the
  room admits it. Otherwise it gives up those that it no longer needs, and takes free ones.
- A corrected party changes room only if its own can't take it, or another would spare an accessible
  bed. It isn't moved from a regular room to an overflow one to spare accessible beds that it already
  holds. In a room that's shut, it can keep its beds but gets no others.
- A correction is refused if the shelter whose beds are held doesn't admit the corrected party, or has
  no room for all of it. That goes by the conditions as they are then, even if they've changed since
  the beds were given. Sending the party just as it's stored is never refused for that.
- A correction is also refused if the party would newly take an accessible bed, and have more than it
  needs, while another shelter that suits it could spare some of them. Those in another room count as
  newly taken, whatever it gives up. But a party that could have stayed in its room, with no more
  accessible beds than it holds, isn't refused for this, and may still be moved to use fewer.
- For a renewal or a latecomer at the door, "suitable" means within that shelter. At renewal, a guest
  in an accessible bed that they don't need is moved if a better place is free there, or comes free
  as another guest is moved, but never from a regular room to an overflow one, or to another shelter.
  Nobody is moved during a night, except by a correction before they've checked in.
- A move at renewal takes its turn by when the guest asked. If the room suits a waiting party that asked
  earlier, even one whose own room has just shut, the line is first served as far as that party, from the
  beds that are free then. The guest gets any better place that's left, ahead of all who asked later.
  The rest of the line is served after the moves, so that the beds they free are offered together.
- A child who comes with an adult is exempt from a condition on gender, but not from one on age.
- A stay has no maximum length, and is renewed even if the conditions have changed since it began.
- Changing a shelter's hours, closing a room or withdrawing a cold night leaves held beds held, whether
  they're offered or reserved.
- A later opening is judged against the hours just before the change, in the night that's under way.
  Changing the hours back afterward takes no time away.
- Overflow guests go back to the line at noon if the night hasn't been declared cold. If it's declared
  later, someone who asked earlier may get their beds.
- A party whose room shut has until that shelter's `return_by`, as it is when the beds are given, for
  the whole of that night, even if it has rejoined or declined another shelter since.
- Only a shelter's staff can excuse a late arrival.
- A stay that has been excused for the coming night is renewed even if its room is closed afterward.
  An excuse is refused if the room is already due to be shut that night.
- Staff can't cancel a reservation, and a worker can't end a stay that's checked in.
- Staff can check a party in before the doors open, or before it could be there. Checking it out then
  frees the beds early, and neither can be undone.
- Shelters that a party has declined or asked to avoid stay ruled out when it rejoins. To lift that,
  make a new request.
- A party that missed its bed stays on that shelter's guest list until noon, so that staff can take it
  in if beds are free. After an outage, it counts as missing the night in which the server came back.
- Every start gives reservations their 30 minutes, however short the stop. Whoever was already `missed`
  stays so, and offers and renewals that are made at the start keep their own times. If nothing can be
  saved at the start, as on a full disk, the 30 minutes count from when something can.
- A start gives an open offer no more time. If its `answer_by` has passed, the party is waiting again,
  as soon as that can be saved. A disk that fills while the server is up isn't an outage, so a party
  whose offer ends meanwhile is paused.
- A party whose bed is held past noon, and that's checked in after noon, is in for the new night, even
  if its room is shut for that night.
- A stay that's renewed late gets the shelter's grace from then, or the time since noon if that's less,
  even past `return_by` or closing. If the doors have already closed, and no excused time is still to
  come, it stays checked in until the next noon.
- If the clock is set back or `TIME_ZONE` is changed, the line is served again within a minute. Times
  that have been agreed stay as they are.
- After a start in a zone whose noon is different, a guest who's checked in stays so until the first
  noon there after the start, however long the stop. A party that missed its bed stays on the guest
  list until then too, unless the old zone's noon has already passed.
- If the clocks repeat one of a shelter's times, the first counts. If they skip it, the jump does.
- A request is erased 30 days after it's paused, canceled or checked out, or after the end of the
  night that it missed. If the server was down at that night's end, the days count from when it came
  back.
- `GET /requests?status=` with no word lists every status.
- A shelter can't be removed. To retire one, close its rooms.
- A coordinator can't hold another role, but could give one to a second account of their own. So
  coordinators have to be trusted with that. The roles that one gave stay when they're removed.
- A coordinator who's been removed stays signed in, and can be given another role. To be a coordinator
  again, they need a new name.
- A password can't be recovered. Someone who forgets theirs joins under a new name, and is given their
  role again.
