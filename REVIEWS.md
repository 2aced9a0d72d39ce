# Reviews

## 2027-01-07, at cb1be79

I ran the built program on a terminal, and found one bug.

### Bug: a signal during a long `g` loses all the unsaved work

**Input.** In an empty folder, make 50,000 antennas without codes, and the largest pool:

    echo 0-65535 > pool.txt
    awk 'BEGIN { print "name,east,north,code,phases,neighbors"; for (i = 0; i < 50000; i++)
      print "S" i "," i % 250 * 500 "," int(i / 250) * 500 ",,1," }' > field.csv

Open the folder, and type `7` and Enter, so that there's an unsaved edit. Press `g`, which takes
about 9 s here. Within a second, close the terminal, or send the program SIGTERM.

**The right answer.** unsaved-1.csv has the plan, with code 7 for S0, as it does if the terminal is
closed without `g`. NOTES.md's rule 6 says "My work isn't lost unless I say so", and README.md says
that work is set aside after a signal. NOTES.md adds that it's printed if it can't be set aside.

**What it did.** It ended 5 s after the signal, wrote no file and printed no plan. After SIGTERM it
said "stopped: the grace period after a signal ran out". Every edit since the last save was gone,
and the next start said nothing of it.

It happened whenever `g` had over 5 s still to run, and that isn't only on this input:
- 50,000 missing codes, 24 neighbors each, phases 1-99 and no pool.txt, where `g` takes 7 s.
- The ticket's 10,000 missing among 50,000, with 48 neighbors each, first phases from 1 to 99 and a
  pool of 0-1007, where it takes 6.7 s.

The screen shows nothing while `g` runs, and Ctrl-C only acts once it's done, so this is just when a
planner might close the window. Ctrl-C itself did set the work aside.

### For the owner to decide

These follow NOTES.md or README.md, but could hurt. I saw each of them. In the first three,
field.csv starts with `A,0,0,1,1,B`, `B,100,0,2,1,A` and `C,900,0,3,1,`.

1. **Undoing a removal can drop someone else's link, with no warning.** I remove C. Others link A
   and C in field.csv. I save, press `u` and save again. The list has the crews drop that link at
   both ends, and `m` says that there are no changes by others. The plan lacks the link, so a clash
   over it wouldn't be shown.
2. **"Not saved" and then "discard" can keep the edit.** I give A code 7, and field.csv is then cut
   short in a row. `q` and `s` say "Not saved: field.csv, line 2: …". `q` and `d` then "discard and
   quit", but plan.csv has code 7.
3. **My own job can come back as someone else's change.** I give A code 7 and save, then undo it and
   save. The crews do the first list. `m` offers "A: code 1 → 7" to take in, which would reverse my
   undo. If I had changed it to 8 instead, it's shown as a conflict, and 8 stays.
4. **`g` can leave an antenna that could have had a code.** With a pool of 1-2, and `A,0,0,1,2,Q`,
   `B,50,0,1,1,`, `P,0,0,,1,Q` and `Q,100,0,,1 2,P A`, it gives P 2 and says "No code is free for 1
   antenna: Q." With 2 for Q and 1 for P, both have one. The message doesn't hint at that.
5. **Undo's memory has no limit.** 100 removals among 50,000 antennas took the program from 0.14 to
   1.5 GB. If the system kills it for that, nothing can be set aside.

Work that's set aside and renamed plan.csv also undid, unwarned, a change that another planner had
taken in. The ticket for `g` settles that as it stands.

### What else I tried, and found right

- `g` on 120 random tables, against a model of my own: the codes, the message, the selection, undo
  and redo, with ties, narrowing, one-sided links, and the extreme codes, phases and positions.
- `g` twice, from each panel and in a box. With 10,000 codes missing among 50,000, it took 1 to 7 s
  on six networks of up to 80 neighbors each. With all 50,000 missing, it took up to 11 s.
- Names that look like formulas, numbers or headers, or have quotes, bars or other alphabets, saved
  and opened again. Files that are empty, cut short or not UTF-8, or have other separators.
- Each file as a link. One that leads out of the folder is refused at the start, though in words
  that are meant for a programmer.
- Two planners saving, field.csv replaced or removed in a sitting, pastes, a click while typing, a
  small screen, and an antenna with 3,000 neighbors.
- Four signals and a closed terminal while idle. SIGTERM during a large save, a large `m` and a wait
  for the lock. Each of those set the work aside.

I didn't try to hit the instant between a save's check of plan.csv and its write.
