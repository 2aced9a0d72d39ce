# Notes

## Open questions
None.

## Rules that must always hold
1. Every clash is shown, in each phase in which it happens, and in no other.
2. A suggested code causes no direct or shared-neighbor clash in any phase.
3. Every free code of the pool is offered, the farthest reuse first. If none is free, I'm told so.
4. In my plan, if A is a neighbor of B, then B is a neighbor of A.
5. Crews who carry out the change list end up with just my plan, in time for each phase, with each
   link at both ends, even from a field whose links are one-sided or name antennas that are gone.
6. My work isn't lost unless I say so, and saving it doesn't overwrite someone else's. Ctrl-C,
   SIGTERM, SIGHUP and closing the terminal never lose it, whatever the program is doing.
7. If the crews do all the jobs due up to some phase, and I put the result in field.csv, the program
   opens. With my saved plan unchanged, the next list has just the jobs that were left, each due
   when it was.
8. Taking changes in keeps every edit of mine, except a link to an antenna that comes or goes, and
   leaves no change by others.
9. If the crews do the list from the base up to any phase, and nobody else touches the field,
   there's no change by others.
10. A save that fails or is cut short never makes others' changes look like my edits.
11. `g` changes nothing in my plan but the codes of antennas that had none.
12. Each antenna that `g` names or counts as left really has no free code.
13. A search finds every name that contains just what I typed.

## Other rules
- A reuse distance is a straight line, rounded down. Codes that tie are listed from the lowest.
- The list of free codes starts at the best one, each time that it's opened and for each antenna.
- `g` goes down the table, and gives each antenna without a code the one that `f` would then put
  first. It never takes a code back, so an antenna can be left that another order would have coded.
- While the table is narrowed, `g` only codes and counts the antennas that operate in that phase.
  Their codes are still free in every phase.
- `g` is one unsaved edit, or none if it gives no code. Undoing or redoing it selects the antenna
  that was selected when it was pressed.
- `g` says how many antennas it coded, if any, and then warns of those that are left. It names up to
  three, in the table's order, and selects the first. If none is left, the selection stays. With
  nothing to do, it says that every antenna has a code, or every one in that phase.
- A pair has one clash for being neighbors, and one for each common neighbor that it confuses.
- An antenna without a code clashes with nothing, but can be confused.
- An antenna that's switched off can't be confused. So a code can be free even though it's used
  across a neighbor that never operates with both.
- An antenna has one code in all phases.
- A code that clashes can be typed, and saved with a warning. One outside the pool can't be typed,
  but is kept if a file has it.
- A name is one word, without commas or semicolons. Capitals matter, except in a search.
  There ß is also ss, since its capital is SS.
- Antennas are matched by name, so one that's in field.csv can't be renamed. One that's in field.csv
  and not in plan.csv is listed for removal, even if it only reached field.csv later.
- A new antenna starts with the selected one's position and phases, and no code or neighbors.
- Undo goes back to the start of the sitting.
- The list is measured from field.csv, so it lasts from one sitting to the next.
- The base is the field.csv that my plan was made from. Where none is kept, it's field.csv as it is
  at the start. Whatever differs between it and my plan is my edit, even one made by hand.
- Work that's set aside has no base of its own. Renamed plan.csv, it counts as an edit by hand.
- field.csv becomes the base if it has no changes by others at the start or at a save, and when I
  take its changes in. Only a save keeps the base for later sittings.
- Each of these is one change by others:
  - An antenna that only field.csv has. It's added at the table's end, in field.csv's order, with
    its links to those that my plan ends up with.
  - An antenna that the base and my plan have, and field.csv lacks. It's removed, with its links.
  - A position, code or phases of an antenna that field.csv and my plan both have, where the field's
    is neither the base's nor mine. It's taken, even a code outside the pool.
  - Likewise, a link added or dropped between two such antennas. A table has a link if either end
    lists the other.
- It's a conflict instead if I changed that value too, or the base lacks its antenna. So is an
  antenna that one side removed while the other changed any of its values. Mine stays, an antenna
  with its links, and the list undoes theirs.
- It's also a conflict if I removed an antenna, and field.csv links it to another of its antennas
  where the base doesn't. That's one conflict for the antenna, however many links and values
  changed, and `m` shows each new link. If I removed both ends, each has one. A link that was
  dropped from it is no change.
- No other link is a conflict, even if the base lacks one of its antennas. If others and I both
  added N, a link that only they gave it is taken in.
- Nothing is taken in without `m`, which lists the conflicts first. Enter takes all in, from the
  field.csv that was shown, as one unsaved edit, even if all are conflicts. It gives both counts,
  and then a save's warnings about clashes and missing codes. The selected antenna stays selected.
- Undoing that edit brings back the base from before it. Undoing any other leaves the base alone.
- While there are changes by others, the start and each save give their count, conflicts included.
  This follows any "field.csv has changed.", and comes before the other warnings.
- A link that a file lists at one end holds at both in the plan, also one that starts as a copy of
  field.csv. An antenna's neighbor jobs are just the differences between what its own row of
  field.csv lists and what the plan gives it.
- A listed name that has no row in field.csv counts like any other, and is dropped after those that
  have one. It's only refused when the program starts without plan.csv, or if it can't be a name.
- A job is due before the antenna's first phase. A change of phases is due before the first that
  differs, and a new neighbor before the later of the two first phases.
- field.csv may have other columns, if no two have one name. plan.csv may not, since saving would
  drop them.
- A file with a mistake isn't opened: the program says where it is, and exits with 1.
- field.csv is read again for each save, `c`, `m` and renaming, and the program says if it has
  changed. An `m` with nothing to list, or a renaming that's refused for any reason, leaves that to
  the next of them. Only `c` and a renaming add that `s` writes the list from it. If field.csv has a
  mistake, they fail, though a save still writes plan.csv and the base. pool.txt is only read at the
  start.
- A save is refused if a link makes plan.csv, base.csv or changes.csv the same file as another of
  the five.
- A save is only refused over someone else's plan.csv. If theirs changed just the base, mine
  replaces it, and the conflicts that they had settled are listed again.
- Planners' saves take turns, on one machine and a disk with locks. One fails after a wait of 10 s.
- Each save whose list removes antennas warns of it. It names up to three, in the list's order, and
  counts the rest. This follows the warnings about field.csv, and comes before those about clashes
  and missing codes.
- The warnings of a save on the way out are printed once the screen has closed.
- After a save fails, the plan counts as unsaved until one works, even if the edits are undone.
- If changes.csv doesn't match the two tables, the program says so when it starts.
- When it's stopped, the program first finishes the key that it's working on, however long that
  takes. So work that's set aside has all of a `g`'s codes or none.
- However often the program is stopped, it sets unsaved work aside once, or prints it if it can't.
  SIGINT and SIGQUIT count as stops too.
- The top line hides no phase's count while all fit. Otherwise it starts three before the chosen
  one.
