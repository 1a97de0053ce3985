# Reviews

Bugs 1 and 5 have since been fixed, and questions 1, 3 and 6 settled. Bugs 2, 3, 4, 6 and 7 still
give the answers below, except that the stain at the end of bug 3 now fails the repair too.

## 2027-01-08, at f1d904b

Two bugs were found, and each reopens a case that should stay closed.

Tried on the built program: repairs, fixes, own causes and fading where their rules meet; the gaps
that README.md and NOTES.md name; byte-order marks, line endings, quotes, and empty, cut, repeated
and piped logs; links, odd folder names, time zones, and extreme dates and floors. 3,000 random
histories gave no panic. In them, the rows' order and repeats changed nothing, wasted visits changed
only the directions, and each case's table added up to its heading.

Twenty years of logs for 1,000 apartments took 5 s, or 17 s when most jobs were `own-cause` rows.
Weekly repairs to two parts that serve every apartment took 16 s and 244 MB. Daily ones took 75 s
and 1.4 GB, but no real building has those.

The logs below are for this building, and have the header `date,event,place,what`.

    floor 4: 4A
    floor 3: 3A
    floor 2: 2A
    floor 1: 1A
    drain stack-a: 4A 3A 2A 1A

### Bug 1: Fixing damage that was reported just after a repair makes that repair fail

    2026-03-20,reported,1A,stain
    2026-03-21,reported,2A,stain
    2026-03-22,reported,3A,stain
    2026-04-01,repaired,stack-a,leak
    2026-04-10,reported,1A,peeling-paint
    2026-04-15,fixed,1A,stain
    2026-06-01,fixed,1A,peeling-paint

**Right,** with `--on 2026-06-01`: no open case and no failed job. Nobody has rung since 10 April,
and each of 1A's two calls got one job. The peeling paint was reported 9 days after the repair, and
by rule 7 in NOTES.md such damage never makes that repair fail. NOTES.md makes a `fixed` row a
problem if nobody called for it, but somebody called for this one.

**The program** counts the peeling paint twice, and sends a crew back to a sound pipe:

    Suspected: leaking drain stack-a (4 problems, 348 points)
      Opened 2026-03-22, and reopened 2026-06-01 when a repair didn't last
    ...
    2026-06-01  1A  peeling-paint, 61 days after leaking drain stack-a was repaired
    2026-06-01  1A  peeling-paint, 47 days after the stain was fixed

Without the row of 15 April, the answer is right. If the last row is `reported` instead, as when the
tenant asks where the painter is, the same case reopens and the same jobs fail. That goes against
rule 8, unless the owner means a stain's fix to cover peeling paint that was reported separately.

### Bug 2: A case whose repair lasted is reopened when a later repair fails

    2026-01-05,reported,1A,backup
    2026-01-06,reported,2A,backup
    2026-01-07,reported,3A,backup
    2026-01-10,repaired,stack-a,blockage
    2026-11-10,repaired,stack-a,blockage
    2026-12-20,reported,1A,backup

**Right,** with `--on 2026-12-20`: November's repair is listed as failed, and no case is open.
January's repair closed the case, and lasted 344 days. November's closed none. README.md reopens a
case if the failed job closed it, and NOTES.md adds those that *later* repairs closed. All four
problems together are worth too little for a new case.

**The program** lists only November's repair as failed, but reopens January's case:

    Suspected: blocked drain stack-a (4 problems, 115 points)
      Opened 2026-01-07, and reopened 2026-12-20 when a repair didn't last

Add one more complaint, `2026-11-09,reported,4A,backup`, and there's no case: the drain is only
watched, with 2 problems and 189 points. Age is no limit either. Three stains from January 2020 that
were never repainted, repairs of the leak on 2020-01-10 and 2026-11-10, and a drip in 1A on
2026-12-20 reopen the case of 2020 as `(1 problem, 100 points)`.

### For the owner to decide

These follow a written rule or a test, but could mislead a supervisor.

1. **Should a first stain, months after a repair, be hidden?** Three apartments report drips in
   January, and the leak is repaired on the 10th. In May all three report stains, for the first
   time. Each is taken for January's problem, so there's no case, failed repair or watched suspect,
   even with `--all`. Likewise, a first stain eleven months after a drip's `own-cause` row counts
   against no part.
2. **Should a faded problem keep a rival's case open?** Add a supply pipe that serves the same four
   apartments. 1A reports a sewer smell in January 2025, and the others report drips in June. In
   February 2026 the two leaks are one item, each with `3 problems, 104 points`. Repair the supply
   pipe, and the drain's case stays open and asks for a visit, on three rows that all say that the
   pipe was repaired. The faded smell is what keeps it open. If the supply pipe was the likeliest,
   not even `--all` showed that smell beforehand, since a rival has no table.
3. **Should cases that have wholly faded be shown and grouped as they are?** These are the open
   questions in NOTES.md. A rival that fades before its likeliest suspect turns from a `Could also
   be` line into an item of its own, with 0 problems and an empty table, until a row closes it. And
   one shared problem joins two faded cases, so with `--all`, `Could also be blocked vent` stands
   over a table of one mold and two drips, while the vent's own two problems have no rows.
4. **Should a late job on reported damp fail a repair?** 1A reports damp, the leak is repaired, and
   34 days later the log has `fixed,1A,damp`. Nobody has rung again, but the case reopens.
5. **Should ditto marks lose rows in silence?** README.md warns of this. With a lone `"` as the note
   of the first and last of three calls, their case doesn't open, and nothing says why.

## 2027-01-08, a second review, at 53ef5fe

Five more bugs were found. Three open or reopen a case wrongly, and two hide evidence or a case. The
code hasn't changed since the review above, so its two bugs stand, and the numbers go on from them.

This review took NOTES.md's finer rules one at a time, and tried them on the built program where an
apartment already has an older problem or job. It also tried comments and odd names in the
building's file, file names that aren't UTF-8, a log 300 folders deep, 3,000 subfolders with only 64
open files allowed, inch marks, repeated headers, a log padded with NUL bytes, and a full disk.
Of those, only comments gave a wrong answer (question 7). For 1,000 apartments, 100,000 rows with
1,515 parts took 3 s, and 400,000 rows with 75 parts took 8 s.

The building and the header are those of the review above.

### Bug 3: A complaint from outside a case fails its repair, through a problem that was long over

    2025-01-05,reported,4A,backup
    2025-01-06,repaired,stack-a,blockage
    2025-12-01,reported,1A,backup
    2025-12-02,reported,2A,backup
    2025-12-03,reported,3A,backup
    2026-02-01,repaired,stack-a,blockage
    2026-06-01,reported,4A,backup

**Right,** with `--on 2026-06-01`: no open case and no failed repair. NOTES.md puts a repair down to
a problem that "was seen in the last year, has unfixed damage, or is held in a case that the repair
closes". 4A's first backup is none of those. It was 392 days old on 1 February, and December's case
doesn't hold it, as `--all --on 2026-01-31` shows. And "trouble in another apartment, which a repair
wasn't put down to, doesn't fail that repair".

**The program** fails the repair and reopens the case:

    Suspected: blocked drain stack-a (4 problems, 253 points)
      Opened 2025-12-03, and reopened 2026-06-01 when a repair didn't last
    ...
    2026-06-01  4A  backup, 120 days after blocked drain stack-a was repaired

Without the first two rows, or without 3A's, no repair fails. The same history can lose evidence
too. Make the calls drips and the repairs leaks, but end with a stain in 4A. That stain should be a
new problem, worth 100 points, and it shows nowhere, even with `--all`.

### Bug 4: Repainting after damp fails the pipe's repair, if the ceiling had been painted before

    2026-01-05,reported,1A,stain
    2026-01-10,fixed,1A,stain
    2026-01-20,reported,1A,damp
    2026-02-12,reported,2A,stain
    2026-02-13,reported,3A,stain
    2026-02-15,repaired,stack-a,leak
    2026-03-25,fixed,1A,stain

**Right,** with `--on 2026-03-25`: the case stays closed, and February's repair hasn't failed. 1A
turned damp after its first coat. The leak was mended, the damp had its 30 days to dry, and then the
ceiling was painted. Nobody has rung since the repair. NOTES.md says that "repainting after a drip
or damp is part of that problem, until it has been dealt with and has had no call or job for a
year".

**The program** takes the repaint for a new stain, and sends a crew back to a sound pipe:

    Suspected: leaking drain stack-a (4 problems, 362 points)
      Opened 2026-02-13, and reopened 2026-03-25 when a repair didn't last
    ...
    2026-03-25  1A  stain, 38 days after leaking drain stack-a was repaired

The case stays closed if the damp is reported on 10 February instead, or without the row of 10
January. Unlike in bug 1, no damage is waiting for a fix here.

### Bug 5: A call about an old stain revives a different problem, and accuses the mended pipe

    2024-01-05,reported,1A,stain
    2024-01-10,repaired,stack-a,leak
    2024-09-01,reported,1A,drip
    2024-09-02,fixed,1A,drip
    2026-11-01,reported,2A,drip
    2026-11-02,reported,3A,drip
    2026-11-03,reported,1A,stain

**Right,** with `--on 2026-11-03`: no case, and the drain is watched with 2 problems and 200 points.
1A's stain was never fixed, so by NOTES.md "a call about it, however late, is still the same
problem", which the repair put to rest. 1A's drip was a separate problem. It was fixed, and has had
no news for two years, so it's gone by rule 4.

**The program** gives the call to the drip's problem, and opens a case on it:

    Suspected: leaking drain stack-a (3 problems, 300 points)
    ...
         100  1A     drip, stain  2024-09-01 to 2026-11-03  drip fixed 2024-09-02

Without the two rows of September 2024, the answer is right. In an open case, such a stain can be in
two rows of the table: its own stays at 0 points, and the later drip's gets the 100. The last ticket
says that the stain "has points again and is back in its old place".

### Bug 6: One more complaint stops a case from reopening

    2025-01-05,reported,1A,backup
    2025-01-06,reported,2A,backup
    2025-01-07,reported,3A,backup
    2026-01-10,repaired,stack-a,blockage
    2026-01-11,own-cause,2A,backup
    2026-01-11,own-cause,3A,backup
    2026-02-01,reported,1A,backup
    2026-03-01,reported,2A,backup

**Right,** with `--on 2026-03-01`: the case reopens that day. On 1 February it would have had only
two problems. But 2A's call fails the repair too, and brings 2A's old problem back, which makes
four. NOTES.md reopens a case "if it would have three problems, counting the returning one", and
reopening needs no points.

**The program** lists the repair as failed in both apartments, but has no open case. The drain is
only watched, with 2 problems and 193 points. Take out 1A's call of 1 February, and the case does
reopen on 1 March, on less evidence.

### Bug 7: A follow-up on damp starts another 30 days, and hides a failed job

    2026-01-01,reported,1A,damp
    2026-01-01,fixed,1A,damp
    2026-01-26,fixed,1A,damp
    2026-02-20,fixed,1A,damp

**Right,** with `--on 2026-02-20`: the drain is watched with 2 problems and 187 points, and the job
of 1 January is listed as failed. Nobody called for the job of 26 January, so it's a follow-up, and
NOTES.md says that one "doesn't start another 30 days". The last job is 50 days after the first.

**The program** says "None." in every section, and `--all` shows one problem. There are two without
the row of 26 January, or with `stain` for `damp` throughout.

### More for the owner to decide

6. **Should a repair clear a rival that's only watched?** Add a supply pipe that serves the same
   four apartments. 1A and 2A report stains, the drain's leak is repaired, and two days later 3A
   reports a stain. A case opens against the supply pipe, with `3 problems, 298 points`, though two
   of its rows say that the drain was repaired. Had 3A rung the day before the repair, both cases
   would have closed.
7. **Should a comment at the end of a floor's line be ignored, or refused?** README.md only shows
   one on a line of its own. On a part's line it's refused, but on a floor's line its words become
   apartments, with no warning. With `floor 2: 2A 2B  # 2A was enlarged` over
   `floor 1: 1A 1B 1C 1D`, 2A is above 1D, and a drain that serves only 2A and 1A is blamed for
   1D's stain. With `floor 1: 1A  # 4A has the same layout`, 4A is "the lowest affected", ahead of
   2A.
8. **Should any old call that never got a job swallow today's job?** The owner settled that for a
   repaint, but the program does it for every symptom. Backups that are cleared in three apartments
   this week, with no calls, open a case. If those apartments had each reported gurgling some
   years ago, and no job was logged, nothing shows, even with `--all`.
9. **Should a case stay reopened when the complaint that reopened it had its own cause?** Four
   apartments back up, and the drain is cleared. 1A backs up again, and the next day gets an
   `own-cause` row. The repair is still listed as failed, and the case asks for a visit, on three
   rows that all say that the drain was repaired.
