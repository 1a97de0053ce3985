# Reviews

## 2027-01-08, at f1d904b

Two bugs were found, and each reopens a case that should stay closed.

Tried on the built program: repairs, fixes, own causes and fading where their rules meet; the gaps
that README.md and NOTES.md name; byte-order marks, line endings, quotes, and empty, cut, repeated
and piped logs; links, odd folder names, time zones, and extreme dates and floors. 3,000 random
histories gave no panic. In them, the rows' order and repeats changed nothing, wasted visits changed
only the directions, and each case's table added up to its heading.

Twenty years of logs for 1,000 apartments took 5 s, or 17 s when most jobs were `own-cause` rows.
Weekly repairs to two parts that serve every apartment took 16 s and 244 MB. Daily ones took 75 s
and 1.4 GB, but no real building has those.

The logs below are for this building, and have the header `date,event,place,what`.

    floor 4: 4A
    floor 3: 3A
    floor 2: 2A
    floor 1: 1A
    drain stack-a: 4A 3A 2A 1A

### Bug 1: Fixing damage that was reported just after a repair makes that repair fail

    2026-03-20,reported,1A,stain
    2026-03-21,reported,2A,stain
    2026-03-22,reported,3A,stain
    2026-04-01,repaired,stack-a,leak
    2026-04-10,reported,1A,peeling-paint
    2026-04-15,fixed,1A,stain
    2026-06-01,fixed,1A,peeling-paint

**Right,** with `--on 2026-06-01`: no open case and no failed job. Nobody has rung since 10 April,
and each of 1A's two calls got one job. The peeling paint was reported 9 days after the repair, and
by rule 7 in NOTES.md such damage never makes that repair fail. NOTES.md makes a `fixed` row a
problem if nobody called for it, but somebody called for this one.

**The program** counts the peeling paint twice, and sends a crew back to a sound pipe:

    Suspected: leaking drain stack-a (4 problems, 348 points)
      Opened 2026-03-22, and reopened 2026-06-01 when a repair didn't last
    ...
    2026-06-01  1A  peeling-paint, 61 days after leaking drain stack-a was repaired
    2026-06-01  1A  peeling-paint, 47 days after the stain was fixed

Without the row of 15 April, the answer is right. If the last row is `reported` instead, as when the
tenant asks where the painter is, the same case reopens and the same jobs fail. That goes against
rule 8, unless the owner means a stain's fix to cover peeling paint that was reported separately.

### Bug 2: A case whose repair lasted is reopened when a later repair fails

    2026-01-05,reported,1A,backup
    2026-01-06,reported,2A,backup
    2026-01-07,reported,3A,backup
    2026-01-10,repaired,stack-a,blockage
    2026-11-10,repaired,stack-a,blockage
    2026-12-20,reported,1A,backup

**Right,** with `--on 2026-12-20`: November's repair is listed as failed, and no case is open.
January's repair closed the case, and lasted 344 days. November's closed none. README.md reopens a
case if the failed job closed it, and NOTES.md adds those that *later* repairs closed. All four
problems together are worth too little for a new case.

**The program** lists only November's repair as failed, but reopens January's case:

    Suspected: blocked drain stack-a (4 problems, 115 points)
      Opened 2026-01-07, and reopened 2026-12-20 when a repair didn't last

Add one more complaint, `2026-11-09,reported,4A,backup`, and there's no case: the drain is only
watched, with 2 problems and 189 points. Age is no limit either. Three stains from January 2020 that
were never repainted, repairs of the leak on 2020-01-10 and 2026-11-10, and a drip in 1A on
2026-12-20 reopen the case of 2020 as `(1 problem, 100 points)`.

### For the owner to decide

These follow a written rule or a test, but could mislead a supervisor.

1. **Should a first stain, months after a repair, be hidden?** Three apartments report drips in
   January, and the leak is repaired on the 10th. In May all three report stains, for the first
   time. Each is taken for January's problem, so there's no case, failed repair or watched suspect,
   even with `--all`. Likewise, a first stain eleven months after a drip's `own-cause` row counts
   against no part.
2. **Should a faded problem keep a rival's case open?** Add a supply pipe that serves the same four
   apartments. 1A reports a sewer smell in January 2025, and the others report drips in June. In
   February 2026 the two leaks are one item, each with `3 problems, 104 points`. Repair the supply
   pipe, and the drain's case stays open and asks for a visit, on three rows that all say that the
   pipe was repaired. The faded smell is what keeps it open. If the supply pipe was the likeliest,
   not even `--all` showed that smell beforehand, since a rival has no table.
3. **Should cases that have wholly faded be shown and grouped as they are?** These are the open
   questions in NOTES.md. A rival that fades before its likeliest suspect turns from a `Could also
   be` line into an item of its own, with 0 problems and an empty table, until a row closes it. And
   one shared problem joins two faded cases, so with `--all`, `Could also be blocked vent` stands
   over a table of one mold and two drips, while the vent's own two problems have no rows.
4. **Should a late job on reported damp fail a repair?** 1A reports damp, the leak is repaired, and
   34 days later the log has `fixed,1A,damp`. Nobody has rung again, but the case reopens.
5. **Should ditto marks lose rows in silence?** README.md warns of this. With a lone `"` as the note
   of the first and last of three calls, their case doesn't open, and nothing says why.
