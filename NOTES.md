# Notes

## Open questions
SPEC.md is a short brief. These are the readings that the program follows until the owner says
otherwise.

1. **Does "together" mean one room, or one shelter?** One room. A family that no single room can
   take waits, even if one shelter has enough beds across two rooms.
2. **Should free beds be saved up for a waiting family?** No. The family keeps its place and gets
   the first room that fits it, but a bed that it can't use goes to someone behind it and doesn't
   stay empty. So a large family can wait a long time, unless shelters keep rooms for families.
3. **Should someone who needs an accessible bed go ahead of the line for one?** No. If it's the
   only suitable bed for someone who asked earlier, that person gets it.
4. **Who can excuse a late arrival?** Only the shelter's staff, since they have to open the door.
5. **Should two requests for the same person be noticed?** They aren't. Telling one team that
   someone already has a bed would give away a guest list.

## What must always hold
1. A bed that I promise is really there: no bed is held for two people at once.
2. A family is placed together, or keeps its place in line.
3. A bed is never released before its holder's agreed arrival time, unless they give it up.
4. An accessible bed goes to someone who doesn't need it only when no other suitable bed is free.
5. Nobody is sent to a shelter that won't admit them, that has no bed they can use, or that closes
   before they can get there.
6. Nobody waits while a bed that suits them is free, or loses it to someone who asked later.
7. Only a shelter's own staff can see its guest list.
