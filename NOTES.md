# Notes

## Open questions
- **Can an antenna that's switched off be confused?** The spec only says that the two antennas with
  the code have to operate. Here their common neighbor has to operate in that phase too, so a code
  can be free even though it's used across a neighbor that never operates with both.
- **What is the change list measured from?** Here it's the table that the crews have now, field.csv,
  and not the start of the session. So it lasts from one sitting to the next.
- **Can an antenna change its code between phases?** Here it can't: it has one code in all of them.

## Rules that must always hold
1. Every clash is shown, in each phase in which it happens, and in no other.
2. A suggested code causes no direct or shared-neighbor clash in any phase.
3. Every free code of the pool is offered, the farthest reuse first. If none is free, I'm told so.
4. If A is a neighbor of B, then B is a neighbor of A.
5. Crews who carry out the change list end up with just my plan, in time for each phase.
6. My work isn't lost unless I say so, and saving it doesn't overwrite someone else's.
