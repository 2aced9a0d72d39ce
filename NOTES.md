# Notes

## Open questions
None.

## Rules that must always hold
1. Every clash is shown, in each phase in which it happens, and in no other.
2. A suggested code causes no direct or shared-neighbor clash in any phase.
3. Every free code of the pool is offered, the farthest reuse first. If none is free, I'm told so.
4. In my plan, if A is a neighbor of B, then B is a neighbor of A.
5. Crews who carry out the change list end up with just my plan, in time for each phase, with each
   link at both ends, even from a field whose links are one-sided or name antennas that are gone.
6. My work isn't lost unless I say so, and saving it doesn't overwrite someone else's. Ctrl-C,
   SIGTERM, SIGHUP and closing the terminal never lose it, whatever the program is doing.
7. If the crews do all the jobs due up to some phase, and I put the result in field.csv, the program
   opens. With my saved plan unchanged, the next list has just the jobs that were left, each due
   when it was.
8. Taking changes in keeps every edit of mine, except a link to an antenna that comes or goes, and
   leaves no change by others.
9. If the crews do the list from the base up to any phase, and nobody else touches the field,
   there's no change by others.
10. A save that fails or is cut short never makes others' changes look like my edits.
11. `g` changes nothing in my plan but the codes of antennas that had none.
12. Each antenna that `g` names or counts as left really has no free code.
13. A search finds every name that contains just what I typed.

## Other rules
These are the ones that neither SPEC.md nor README.md gives.

**Clashes and codes**
- A pair has one clash for being neighbors, and one for each common neighbor that it confuses. An
  antenna without a code clashes with nothing, but can be confused.
- A reuse distance is a straight line, rounded down.
- The list of free codes starts at the best one, each time that it's opened and for each antenna.
- A code that clashes can be typed. One outside the pool can't, but is kept if a file has it.
- The top line hides no phase's count while all fit. Otherwise it starts three before the chosen
  one.

**Editing**
- A search selects the antenna whose whole name is just what was typed. If there's none, it selects
  the next one that matches, going on from the top after the last row.
- A new antenna starts with the selected one's position and phases, and no code or neighbors.
- Antennas are matched by name, so one that's in field.csv can't be renamed.
- Undoing or redoing a `g` selects the antenna that was selected when it was pressed.
- Undoing a taking-in brings back the base from before it. Undoing any other edit leaves the base
  alone.

**The change list**
- A job is due before the antenna's first phase. A change of phases is due before the first that
  differs, and a new neighbor before the later of the two first phases.
- A name that field.csv lists but has no row for is dropped after those that have one. It's refused
  if it can't be a name.

**Changes by others**
- Each of these is one change by others:
  - An antenna that only field.csv has. It's added at the table's end, in field.csv's order, with
    its links to those that my plan ends up with.
  - An antenna that the base and my plan have, and field.csv lacks. It's removed, with its links.
  - A position, code or phases of an antenna that field.csv and my plan both have, where the field's
    is neither the base's nor mine. It's taken, even a code outside the pool.
  - Likewise, a link added or dropped between two such antennas. A table has a link if either end
    lists the other.
- It's a conflict instead if I changed that value too, or the base lacks its antenna. So is an
  antenna that one side removed while the other changed any of its values. Mine stays, an antenna
  with its links, and the list undoes theirs.
- The only links that conflict are those that field.csv has, and the base doesn't, between an
  antenna that I removed and another of field.csv's. That's one conflict for the antenna, however
  many links and values changed, and `m` shows each new link. If I removed both ends, each has one.
  If others and I both added N, a link that only they gave it is taken in.
- Nothing is taken in without `m`. Enter takes all in from the field.csv that was shown, as one
  edit, even if all are conflicts. The selected antenna stays selected.

**Reading and saving**
- field.csv is read again for each save, `c`, `m` and renaming. If it has a mistake, they fail,
  though a save still writes plan.csv and the base.
- A save is refused if a link makes plan.csv, base.csv or changes.csv the same file as another of
  those three, field.csv or pool.txt.
- Another planner's save only refuses mine if it changed plan.csv. If it changed just the base, mine
  replaces that, and the conflicts that they had settled are listed again.
- A save that has waited 10 s for its turn fails.

**Messages**
- The start gives the count of changes by others, then says if changes.csv doesn't match the two
  tables, and then names the files of work that was set aside.
- A save's warnings come in this order: that field.csv has changed, the count of changes by others,
  the antennas that its list removes, clashes, and missing codes. A count of changes by others
  includes the conflicts. A save on the way out prints its warnings once the screen has closed.
- Whichever move reads field.csv says if it has changed. An `m` with nothing to list, or a renaming
  that's refused for any reason, leaves that to the next. Only `c` and a renaming add that `s`
  writes the list from it.
- Taking in gives the counts of changes taken and of conflicts, and then a save's warnings about
  clashes and missing codes.
- `g` says how many antennas it coded, if any, and then warns of those that are left. With nothing
  to do, it says that every antenna has a code, or every one in that phase.
- A warning about antennas names up to three, and counts the rest. `g`'s are in the table's order,
  and a save's in the list's.
