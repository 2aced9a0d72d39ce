# Reviews

## 2027-01-07, at cb1be79

I ran the built program on a terminal, and found one bug.

### Bug: a signal during a long `g` loses all the unsaved work

**Input.** In an empty folder, make 50,000 antennas without codes, and the largest pool:

    echo 0-65535 > pool.txt
    awk 'BEGIN { print "name,east,north,code,phases,neighbors"; for (i = 0; i < 50000; i++)
      print "S" i "," i % 250 * 500 "," int(i / 250) * 500 ",,1," }' > field.csv

Open the folder, and type `7` and Enter, so that there's an unsaved edit. Press `g`, which takes
about 9 s here. Within a second, close the terminal, or send the program SIGTERM.

**The right answer.** unsaved-1.csv has the plan, with code 7 for S0, as it does if the terminal is
closed without `g`. NOTES.md's rule 6 says "My work isn't lost unless I say so", and README.md says
that work is set aside after a signal. NOTES.md adds that it's printed if it can't be set aside.

**What it did.** It ended 5 s after the signal, wrote no file and printed no plan. After SIGTERM it
said "stopped: the grace period after a signal ran out". Every edit since the last save was gone,
and the next start said nothing of it.

It happened whenever `g` had over 5 s still to run, and that isn't only on this input:
- 50,000 missing codes, 24 neighbors each, phases 1-99 and no pool.txt, where `g` takes 7 s.
- The ticket's 10,000 missing among 50,000, with 48 neighbors each, first phases from 1 to 99 and a
  pool of 0-1007, where it takes 6.7 s.

The screen shows nothing while `g` runs, and Ctrl-C only acts once it's done, so this is just when a
planner might close the window. Ctrl-C itself did set the work aside.

### For the owner to decide

These follow NOTES.md or README.md, but could hurt. I saw each of them. In the first three,
field.csv starts with `A,0,0,1,1,B`, `B,100,0,2,1,A` and `C,900,0,3,1,`.

1. **Undoing a removal can drop someone else's link, with no warning.** I remove C. Others link A
   and C in field.csv. I save, press `u` and save again. The list has the crews drop that link at
   both ends, and `m` says that there are no changes by others. The plan lacks the link, so a clash
   over it wouldn't be shown.
2. **"Not saved" and then "discard" can keep the edit.** I give A code 7, and field.csv is then cut
   short in a row. `q` and `s` say "Not saved: field.csv, line 2: …". `q` and `d` then "discard and
   quit", but plan.csv has code 7.
3. **My own job can come back as someone else's change.** I give A code 7 and save, then undo it and
   save. The crews do the first list. `m` offers "A: code 1 → 7" to take in, which would reverse my
   undo. If I had changed it to 8 instead, it's shown as a conflict, and 8 stays.
4. **`g` can leave an antenna that could have had a code.** With a pool of 1-2, and `A,0,0,1,2,Q`,
   `B,50,0,1,1,`, `P,0,0,,1,Q` and `Q,100,0,,1 2,P A`, it gives P 2 and says "No code is free for 1
   antenna: Q." With 2 for Q and 1 for P, both have one. The message doesn't hint at that.
5. **Undo's memory has no limit.** 100 removals among 50,000 antennas took the program from 0.14 to
   1.5 GB. If the system kills it for that, nothing can be set aside.

Work that's set aside and renamed plan.csv also undid, unwarned, a change that another planner had
taken in. The ticket for `g` settles that as it stands.

### What else I tried, and found right

- `g` on 120 random tables, against a model of my own: the codes, the message, the selection, undo
  and redo, with ties, narrowing, one-sided links, and the extreme codes, phases and positions.
- `g` twice, from each panel and in a box. With 10,000 codes missing among 50,000, it took 1 to 7 s
  on six networks of up to 80 neighbors each. With all 50,000 missing, it took up to 11 s.
- Names that look like formulas, numbers or headers, or have quotes, bars or other alphabets, saved
  and opened again. Files that are empty, cut short or not UTF-8, or have other separators.
- Each file as a link. One that leads out of the folder is refused at the start, though in words
  that are meant for a programmer.
- Two planners saving, field.csv replaced or removed in a sitting, pastes, a click while typing, a
  small screen, and an antenna with 3,000 neighbors.
- Four signals and a closed terminal while idle. SIGTERM during a large save, a large `m` and a wait
  for the lock. Each of those set the work aside.

I didn't try to hit the instant between a save's check of plan.csv and its write.

## 2027-01-07, a second review, at a9c0d42

I ran the built program on a terminal, and looked where the review above didn't. I found three bugs,
of which two are small. The code is the same as it was then, so its bug is still open too.

### Bug 1: pressing Ctrl-C twice on a large table loses all the unsaved work

**Input.** In an empty folder, make 50,000 antennas of 48 neighbors each:

    awk 'BEGIN { print "name,east,north,code,phases,neighbors"; for (i = 0; i < 50000; i++) { s = ""
      for (j = i - 24; j <= i + 24; j++) if (j != i && j >= 0 && j < 50000) s = s " S" j
      print "S" i "," i * 100 ",0," (i % 5 ? i % 504 : "") ",1," s } }' > field.csv

Open the folder from a shell, and type `7` and Enter, so that there's an unsaved edit. Press Ctrl-C
twice, 0.1 s apart.

**The right answer.** unsaved-1.csv has the plan, as it does after one Ctrl-C. NOTES.md's rule 6
says "My work isn't lost unless I say so", and README.md says that work is set aside after Ctrl-C.
Nothing tells the planner that a second press discards it.

**What it did.** In 5 runs of 5, it ended at the second press, wrote no file and printed nothing.
This isn't the bug above: the program was idle, and README.md's 5 seconds weren't used.

The work is at risk for 0.1 to 0.2 s after the screen closes. It was also lost in these ways:
- Pressing `g` on that table, and then Ctrl-C four times a second until the shell was back: 3 runs
  of 6. The screen is frozen during `g`, so a planner may well do that.
- One Ctrl-C, and then SIGTERM or SIGHUP 0.05 s later: 4 runs of 4.
- Ctrl-C at a held key's rate of 30 a second, with 20,000 antennas of 24 neighbors: 4 runs of 4.
  With 10,000 or fewer, the work was kept at that rate.

### Bug 2: a search misses a Greek name that contains just what was typed

**Input.** field.csv has `ΑΘΗΝΑ,0,0,1,1,` and `ΘΕΣΣΑΛΟΝΙΚΗ-1,0,0,1,1,`. Press `/`, type `ΘΕΣ` or
`ΘΕΣΣ`, and press Enter.

**The right answer.** ΘΕΣΣΑΛΟΝΙΚΗ-1 is selected, since it starts with those very letters. `θεσ` and
`ΘΕΣΣΑ` do find it, and NOTES.md says that capitals don't matter in a search.

**What it did.** It said "No antenna's name contains ΘΕΣ." Likewise, `κοσμοσ` doesn't find ΚΟΣΜΟΣ-1,
and in Turkish `izmir` doesn't find İzmir-1.

### Bug 3: a refused renaming hides that field.csv has changed

**Input.** field.csv has `A,0,0,1,1,B`, `B,100,0,2,1,A` and `C,900,0,3,1,`. Give A code 7, add N and
save. The crews do the list, so in field.csv give A code 7 and add `N,0,0,,1,`. Try to rename N to
M, which is rightly refused. Press Esc, `c`, Esc and `q`.

**The right answer.** The renaming or `c` says "field.csv has changed. Press s to write the list
from it.", as `c` does if no renaming was tried. NOTES.md says that field.csv is read again for
both, "and the program says if it has changed".

**What it did.** Neither said so, and it quit with the four finished jobs still in changes.csv. In a
like case, a save didn't say so either.

### For the owner to decide

I saw each of these. They break no rule, but could hurt.

1. **Ditto marks in a column of notes hide antennas.** field.csv has an extra column `note`, and the
   rows `A,0,0,1,1,,mast`, `B,0,0,2,1,,"`, `C,0,0,1,1,A,roof` and `D,0,0,3,1,,"`. As CSV, C and D
   are then part of B's note. The table opens without them, and A has "no clash", though C is its
   neighbor and has its code. That needs a file typed by hand, since a spreadsheet quotes the marks.
2. **A thousands comma in pool.txt gives another pool.** `0-1,007` is read as 0, 1 and 7. The only
   sign is the panel's "3 of 3". The program itself writes large counts with commas.
3. **A code that has left the pool goes to the crews with no warning.** I change pool.txt from `0-9`
   to `5-9` during a sitting. `g` gives code 0, and the list has it set. Neither that save, nor the
   next start or save, warns of it.
4. **An editor's change to plan.csv can be lost, as README.md says.** I replaced plan.csv within 6 ms
   of a save's first hidden file appearing. In 6 runs of 120, the save overwrote it and said "Saved".
5. **The copies of a private table aren't private.** With field.csv and plan.csv at mode 600,
   base.csv, changes.csv and unsaved-1.csv were made with 644.

### What else I tried, and found right

- 200 random runs of 70 steps, against a model of my own from NOTES.md. They mixed edits, renaming,
  removals, undo, redo, `m`, saves and restarts with others' changes and crews partway through a
  list. The top line's counts, the count of others' changes, plan.csv and base.csv all matched, and
  each list led to the plan.
- SIGKILL during 150 saves after `m`, 8 of them between the replacing of plan.csv and of base.csv.
  The next sitting always had the right base, and its save cleared the drafts away.
- Ctrl-Z, and then `fg`, `bg`, `kill`, `exit` or closing the terminal. Closing it under a shell,
  also while typing. Each set the work aside, with 16 antennas and with 50,000.
- The folder as `.`, a link, or a name that isn't UTF-8, and moved or replaced during a sitting.
- CSV with a byte-order mark, CR LF, empty columns, cells of several lines, semicolons in lists, a
  second header, and rows that are too long or short. Each was read rightly or refused.
- Clicks and the wheel in the list of free codes, removing every antenna while it's open, field.csv
  changed while `m`'s box is open, and long names on 80 columns.
- 50,000 antennas of 48 neighbors and up to 99 phases: with field.csv shuffled, with one code for
  all, and with all to be installed. The start took up to 6 s, and no key over 4 s.
