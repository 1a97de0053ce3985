# The Leak Upstairs

A command that connects months of repair reports through a building's shared drains, supply pipes,
vents and roof sections. When one hidden fault explains several complaints, it opens a case, and
tells a supervisor the suspected cause, the apartment to inspect first and the repairs that didn't
last.

## Running it

    stet build
    tmp/main example/building.txt example/logs --on 2026-11-16

That prints:

    Briefing for 2026-11-16

    OPEN CASES
      Suspected: blocked drain stack-a (4 problems, 355 points)
        Opened 2026-09-28, and reopened 2026-11-16 when a repair didn't last
        Inspect 1A first: the lowest affected, so nearest the blockage
          points  where  what        seen        last job
              83  3A     gurgling    2026-09-14  stack-a repaired 2026-09-30
              85  2A     slow-drain  2026-09-21  stack-a repaired 2026-09-30
              87  1A     backup      2026-09-28  stack-a repaired 2026-09-30
             100  1A     backup      2026-11-16

      Suspected: leaking supply pipe branch-3 (3 problems, 234 points)
        Opened 2026-11-16
        Inspect 3B first: it's over 2B, which has the highest water damage
          points  where  what           seen                      last job
              57  2A     stain, damp    2026-06-02 to 2026-06-09  stain fixed 2026-06-16
              77  2C     peeling-paint  2026-08-24                peeling-paint fixed 2026-08-31
             100  2B     stain          2026-11-16

    REPAIRS THAT DIDN'T LAST
      2026-11-16  1A  backup, 47 days after blocked drain stack-a was repaired

    WATCHING
      blocked vent bath-duct (2 problems, 188 points) in 3B, 4B

    CLOSED CASES
      2026-09-30  blocked drain stack-a: repaired, but open again

Name the building's file, and then any number of logs or folders of `.csv` logs. Add each day's log
to the folder and run it again. It saves nothing, so keep the old logs, and mend a wrong row by
editing it. Without `--on`, the briefing is for today. `--all` shows every suspect that has any
evidence against it, the rows of problems that have faded to 0 points, and failed repairs and closed
cases from more than 90 days ago.

Old logs can be filed in subfolders, such as logs/2025/, which are read at any depth. Hidden files
and folders are skipped, and a link to a folder that's found inside one isn't followed.

It exits with 1 for a mistake in a file, 2 for a wrong command line or a file that can't be read,
and 3 if its output was lost. Files have to be UTF-8.

## The building

    # An apartment is directly above the one in the same column on the next floor down.
    floor 2: 2A 2B 2C
    floor 1: 1A -  1C

    drain  stack-a:  2A 1A
    supply branch-2: 2A 2B 2C
    vent   duct:     2C 1C
    roof   west:     2A 2B

A comment needs a line of its own. At the end of a floor's line, its words are read as apartments,
with no warning, and a part can then be blamed for trouble that it can't reach.

A `-` is a gap. Repeat the name of an apartment that spans columns or floors. Each part lists the
apartments that it serves, which for a roof section are those under it. A part reaches only those,
except that a leaking pipe can also cause wet or mold one floor below them.

The floors have to be numbered in a row. If the building goes from 12 straight to 14, number its
floors 12 and 13 here, and keep the apartments' names. For a real floor that has no apartments,
write `floor 13: -`. No leak is traced through such a floor.

## The logs

A log is a CSV file with the columns `date`, `event`, `place` and `what`. Others are ignored.

Take care with quotes in notes. A cell that begins with a stray `"` runs on to the next `"`, even if
that's many rows later. If the two make a valid CSV cell, the rows between them are lost, with no
warning.

| `event` | `place` | `what` | Meaning |
|-|-|-|-|
| `reported` | apartment | symptom | A tenant called. |
| `fixed` | apartment | symptom | The symptom was dealt with, as by repainting. |
| `repaired` | part | fault | The fault was found and mended. |
| `ruled-out` | part | fault | Somebody looked, and the part doesn't have that fault. |
| `own-cause` | apartment | symptom | The cause was found and mended, and was no shared part. |
| `no-access` | apartment | anything, or empty | Nobody could get in. |
| `nothing-found` | apartment | a part that serves it | The part seemed sound from there. |

For unrelated work, such as a broken lock, `what` is `other`. In the table below, the symptoms on
one line are the same trouble, and calls about them from one apartment are one *problem* until a
job should have cleared it.

| Symptoms | 100 points against | 50 points against |
|-|-|-|
| `stain`, `peeling-paint`, `damp`, `drip` (wet) | drain, supply or roof `leak` | |
| `mold` | vent `blockage` | drain, supply or roof `leak` |
| `slow-drain`, `backup`, `gurgling` | drain `blockage` | |
| `sewer-smell` | drain `blockage` | drain `leak` |
| `low-pressure` | supply `corrosion` | supply `leak` |
| `rusty-water` | supply `corrosion` | |
| `stale-air`, `condensation` | vent `blockage` | |

## How it decides

- A problem's points fade evenly to nothing in the year after it was last seen.
- A case opens when one fault explains at least three problems, worth 200 points together. Suspects
  that explain the same problems are shown as one case, with the likeliest first.
- A problem at 0 points is left out of how its case is shown: the table, the number of problems, the
  line of apartments, the ranking and the grouping. The case still holds it, and `--all` gives it
  its row and nothing more.
- But if fewer than three of an open case's problems have points, faded ones make up three: those
  last seen most recently, and on a tie the later in the table. They have their rows, and count in
  the number, the ranking and the grouping. They choose the visit only if none has points. That goes
  for rivals too.
- A case closes when its fault is repaired or ruled out, or when another fault is repaired that
  explains all of its problems at least as well.
- A repair also puts a watched suspect's evidence to rest, if it explains, at least as well, all of
  that suspect's problems that have points or unfixed damage. That adds no line to CLOSED CASES, and
  the evidence comes back, as a rival case's does, if the repair fails.
- A job didn't last if it has had time to work and its problem is back within 180 days. If it closed
  a case, that reopens, unless that case's fault has been ruled out or couldn't cause the problem,
  or the case would have fewer than three problems.
- An `own-cause` row is a repair to that apartment's problems of that trouble, and sets them
  *aside*, so that they count against no part. A case that's left with fewer than three problems is
  withdrawn. If the job doesn't last they count again, and the next such row sets nothing aside.
- Each suspect has a line of apartments, and the visit is to the first that isn't passed over.
  `no-access` passes one over for seven days. `nothing-found` does so for that part's faults, until
  a problem that began on a later day is held against the fault. Those that were skipped are listed:

      Inspect 3A first: next in line
      Tried 1A: no access 2026-03-02
      Tried 2A: nothing found 2026-03-04

  If all are passed over, it says `No apartment left to try`.
- A stain, peeling paint or mold that's reported up to 30 days after a repair of its problem may
  have come through before it. So it's the same problem until it's fixed, and fails no job.
- A stain and peeling paint that were both reported each wait for their own fix. A `fixed` row ends
  the wait of the one that it names, or if that isn't waiting, of the other, and is then no new
  problem. One that's back after its own fix can fail a job, even while the other waits.
- A call about damage that's waiting for its fix belongs to the problem in which that damage was
  first reported, and freshens no other.
- If no stain or peeling paint is waiting for a fix, a call about one more than 30 days after its
  problem's latest repair is a new problem, and fails jobs as any other does. An `own-cause` row is
  such a repair.
- If a tenant rings again after every fault that could cause a problem was ruled out, and it has had
  no job, it's listed under WATCHING, as in
  `no suspect left for 1A: gurgling, backup (seen 2026-01-09 to 2026-07-01)`.

NOTES.md has the finer rules.

### What a log can't tell

A log doesn't say whether damage is new, so the program goes by dates and `fixed` rows.
- An old stain that's first reported more than 30 days after a repair is taken for a new one, and
  can fail a good repair. So log the damage that's there when the repair is made.
- New damage is taken for old if it's reported within those 30 days, or is painted with no call, or
  while a stain or peeling paint there is still waiting for its fix. Then it takes a drip, damp, or
  damage that's back after its fix to show that the repair failed.
- If one job deals with both a stain and peeling paint, log a `fixed` row for each. With one row,
  the other waits for good, so its return is taken for the old damage, and fails no job.
- A `fixed` row for damage that isn't waiting ends the other's wait, even if the crew left that
  alone. A later call about it, or its own fix over 30 days later, can then fail a good repair.

### Wrong answers that we know of

- **An old case can reopen, though its own repair lasted.** This happens when the same fault is
  repaired again with no new complaint in between, and that later repair fails.
- **An apartment from outside a case can fail its repair.** If it had the same trouble in the year
  before the case opened, its next complaint is blamed on the repair and reopens the case, even
  though the old trouble was mended long before.
- **A second repaint can fail a good repair.** If a ceiling was painted, turned damp within 30 days,
  and is painted again more than 30 days after the pipe's repair, with no call about a stain, that
  repaint is taken for a new stain.
- **A case gets just one chance to reopen.** If `own-cause` rows have left it too few problems when
  its repair first fails, it stays closed when more tenants ring. The repair is listed as failed,
  and the part is watched until it has enough points for a new case.
- **Repeated jobs on damp can hide that the first one failed.** If damp is treated again within its
  30 days to dry, and a third time within 30 days of that, with no calls between, the three jobs are
  taken for one problem and none is listed as failed.

## What's proved, and what's only tested

Proved, for every run that finishes:
- **Blame.** A problem is held against a part only if the fault could cause it, and the part serves
  that apartment or, for a pipe's water damage, one directly above. An apartment that's named to
  inspect is one that the part serves. "Could cause" is by the program's table, which a test
  compares with the one above. Reading who's above whom from the file is only tested.
- **Calls.** Every call up to the briefing's day belongs to a problem, and no problem counts twice
  against a suspect. Another call about a problem that was seen in the last year changes no
  suspect's number of problems, unless a job should have ended the symptom by then. If one should
  have, the call is a new problem, except as follows.
- **Damage.** A stain, peeling paint or mold that's reported waits for a `fixed` row. A call about
  it during that wait, however late, or up to 30 days after a repair of its problem, is no new
  problem, fails no job and reopens no case. During the wait, the call freshens the problem in which
  that damage was first reported, and no other. A `fixed` row ends the wait that it names, or else
  the other of a stain and peeling paint, but never both, and is then no new problem.
- **Failed jobs.** When a call is a new problem, the jobs of the last 180 days on the apartment's
  previous problem of that trouble have failed, if they've had time to work. A repair that's for an
  older problem is recorded on that one too, unless it's aside. Any call over 30 days after its
  latest repair is a new problem, unless it's taken for damage that's waiting. No job fails before
  its time, and no call makes the program forget a repair that could still fail. Every `fixed` row
  is recorded as a job. Which problem it's recorded on, when it's a new problem, which jobs it then
  fails, and which problems a repair is for, are only tested.
- **Fading.** A problem's points fade evenly, and reach zero 365 days after it was last seen.
- **Opening.** A suspect that has three problems and 200 points held against it has an open case.
  No new case opens on less, and no case is ever open on fewer than three problems. Reopening needs
  no points, and which case reopens after a failed repair is only tested.
- **Closing.** A case always closes when its fault is repaired or ruled out, when another fault is
  repaired that explains each of its problems at least as well, or when an `own-cause` row leaves it
  fewer than three problems. Nothing else closes it, not even fixing the symptoms.
- **Watched suspects.** After a repair, no suspect is still watched if it had problems with points
  or unfixed damage, and the repair explains them all at least as well. Any other watched suspect,
  apart from the repaired fault, keeps its evidence. None gets a closed case.
- **Own causes.** A problem that's aside is held against no part, and no part's repair is recorded
  on it. It stops being aside when a new problem of that apartment and trouble makes an own-cause
  job fail, and no other call or fix ends that. Which problems an `own-cause` row applies to is only
  tested.
- **Wasted visits.** A `no-access` or `nothing-found` row changes no problem, no evidence and no
  case. Which apartments are passed over, and the order of the line, are only tested.
- **The briefing.** Every open case, however old, reaches the briefing, as a likeliest suspect or as
  a rival (`Could also be`). It's never shown with fewer than three problems. The number that's
  shown is the number that have points, or three if that's more. A rival shows no problem that its
  likeliest suspect doesn't.
- **Faded problems.** No problem that was seen in the last year is dropped from a case for its age.
  The table has each problem that's counted, which includes all that have points, and the others
  only with `--all`. The rows add up to the same points either way. The faded ones that make up
  three are those last seen most recently, and on a tie the later in the table. Which problems
  choose the visit, and the ranking, are only tested.

In Opening and Closing, an open case's problems include those that have faded and aren't shown.

These rules share two gaps:
- No suspect overlooks a problem that it could cause. But it's only tested that nothing except a
  repair or a ruling out puts that problem to rest, and that it comes back if the repair fails.
- Reading the files, listing the suspects and writing the briefing's text are only tested. That
  includes which failed repairs, watched suspects and closed cases are listed.

Tested against an independent model, on generated buildings and histories that have every symptom,
fault and event, and rows that share a day: each fault's reach, each problem and its jobs, the days
on which cases open, close and reopen, and every line of the briefing apart from its spacing. That
includes the ranking, the choice of apartment and the problems that have no suspect left. Other
generated histories test that the order of rows and their repeats change nothing, that every open
case has three rows and an apartment that's named, and that a repair which doesn't last is noticed
after any history. Examples test the file formats, the layout, the time zone and the exit codes. A
script runs 100,000 rows for 1,000 apartments, which takes about 2 seconds and 85 MB, and three
times as long with 20,000 visits added. Indexes and arithmetic are checked at run time.
