# Notes

## Open questions
None.

## Rules that must always hold
1. Every clash is shown, in each phase in which it happens, and in no other.
2. A suggested code causes no direct or shared-neighbor clash in any phase.
3. Every free code of the pool is offered, the farthest reuse first. If none is free, I'm told so.
4. In my plan, if A is a neighbor of B, then B is a neighbor of A.
5. Crews who carry out the change list end up with just my plan, in time for each phase, with each
   link at both ends, even from a field whose links are one-sided or name antennas that are gone.
6. My work isn't lost unless I say so, and saving it doesn't overwrite someone else's.
7. If the crews do all the jobs due up to some phase, and I put the result in field.csv, the program
   opens. With my saved plan unchanged, the next list has just the jobs that were left, each due
   when it was.

## Other rules
- A reuse distance is a straight line, rounded down. Codes that tie are listed from the lowest.
- The list of free codes starts at the best one, each time that it's opened and for each antenna.
- A pair has one clash for being neighbors, and one for each common neighbor that it confuses.
- An antenna without a code clashes with nothing, but can be confused.
- An antenna that's switched off can't be confused. So a code can be free even though it's used
  across a neighbor that never operates with both.
- An antenna has one code in all phases.
- A code that clashes can be typed, and saved with a warning. One outside the pool can't be typed,
  but is kept if a file has it.
- A name is one word, without commas or semicolons. Capitals matter, except in a search.
- Antennas are matched by name, so one that's in field.csv can't be renamed. One that's in field.csv
  and not in plan.csv is listed for removal, even if it only reached field.csv later.
- A new antenna starts with the selected one's position and phases, and no code or neighbors.
- Undo goes back to the start of the sitting.
- The list is measured from field.csv, so it lasts from one sitting to the next.
- The plan doesn't take in what others change in field.csv. The list has the crews undo it.
- A link that a file lists at one end holds at both in the plan, also one that starts as a copy of
  field.csv. An antenna's neighbor jobs are just the differences between what its own row of
  field.csv lists and what the plan gives it.
- A listed name that has no row in field.csv counts like any other, and is dropped after those that
  have one. It's only refused when the program starts without plan.csv, or if it can't be a name.
- A job is due before the antenna's first phase. A change of phases is due before the first that
  differs, and a new neighbor before the later of the two first phases.
- field.csv may have other columns, if no two have one name. plan.csv may not, since saving would
  drop them.
- A file with a mistake isn't opened: the program says where it is, and exits with 1.
- field.csv is read again for each save, `c` and renaming, and the program says if it has changed.
  If it has a mistake then, they fail, though a save still writes plan.csv. pool.txt is only read at
  the start.
- A save is refused if a link makes plan.csv or changes.csv the same file as another of the four.
- Planners' saves take turns, on one machine and a disk with locks. One fails after a wait of 10 s.
- Each save whose list removes antennas warns of it. It names up to three, in the list's order, and
  counts the rest. This follows any "field.csv has changed.", and comes before the warnings about
  clashes and missing codes.
- The warnings of a save on the way out are printed once the screen has closed.
- After a save fails, the plan counts as unsaved until one works, even if the edits are undone.
- If changes.csv doesn't match the two tables, the program says so when it starts.
- If unsaved work can't be set aside when the program is stopped, it's printed.
