# The Leak Upstairs

A housing team may repaint three ceilings before anyone suspects the pipe above them. This command
connects months of repair reports through a building's shared drains, supply pipes, vents and roof
sections, and notices when one hidden fault would explain several complaints. It gives a supervisor
a briefing with the suspected causes, the apartment to inspect first and the repairs that didn't
last.

## Running it

The command reads a description of the building and its logs of calls and jobs. To try it on the
example, run these from the project's folder:

    stet build
    tmp/main example/building.txt example/logs --on 2026-11-16

That prints:

    Briefing for 2026-11-16

    OPEN CASES
      Suspected: blocked drain stack-a (4 problems, 355 points)
        Opened 2026-09-28, and reopened 2026-11-16 when a repair didn't last
        Inspect 1A first: the lowest affected, so nearest the blockage
          points  where  what        seen        last job
              83  3A     gurgling    2026-09-14  stack-a repaired 2026-09-30
              85  2A     slow-drain  2026-09-21  stack-a repaired 2026-09-30
              87  1A     backup      2026-09-28  stack-a repaired 2026-09-30
             100  1A     backup      2026-11-16

      Suspected: leaking supply pipe branch-3 (3 problems, 234 points)
        Opened 2026-11-16
        Inspect 3B first: it's over 2B, which has the highest water damage
          points  where  what           seen                      last job
              57  2A     stain, damp    2026-06-02 to 2026-06-09  stain fixed 2026-06-16
              77  2C     peeling-paint  2026-08-24                peeling-paint fixed 2026-08-31
             100  2B     stain          2026-11-16

    REPAIRS THAT DIDN'T LAST
      2026-11-16  1A  backup, 47 days after blocked drain stack-a was repaired

    WATCHING
      blocked vent bath-duct (2 problems, 188 points) in 3B, 4B

    CLOSED CASES
      2026-09-30  blocked drain stack-a: repaired, but open again

The briefing has four sections. OPEN CASES has the faults that are worth a visit, each with its
evidence. REPAIRS THAT DIDN'T LAST has the jobs whose trouble has come back. WATCHING has the faults
that explain several problems but don't yet make a case, and tenants who are still calling after
every possible cause was ruled out. CLOSED CASES says how recent cases ended.

Name the building's file, and then any number of logs or folders of `.csv` logs. Add each day's log
to the folder and run it again. It saves nothing, so keep the old logs, and mend a wrong row by
editing it. Without `--on`, the briefing is for today. `--all` shows every suspect that has any
evidence against it, the rows of problems that have faded to 0 points, and failed repairs and closed
cases from more than 90 days ago.

Old logs can be filed in subfolders, such as logs/2025/, which are read at any depth. Hidden files
and folders are skipped, and a link to a folder that's found inside one isn't followed.

It exits with 1 for a mistake in a file, 2 for a wrong command line or a file that can't be read,
and 3 if its output was lost. Files have to be UTF-8.

## The building

The building's file lists the apartments on each floor, and then the parts that they share.

    # An apartment is directly above the one in the same column on the next floor down.
    floor 2: 2A 2B 2C
    floor 1: 1A -  1C

    drain  stack-a:  2A 1A
    supply branch-2: 2A 2B 2C
    vent   duct:     2C 1C
    roof   west:     2A 2B

A `-` is a gap. Repeat the name of an apartment that spans columns or floors. Each part lists the
apartments that it serves, which for a roof section are those under it. A part reaches only those,
except that a leaking pipe can also cause wet or mold one floor below them.

A comment needs a line of its own. At the end of a floor's line, its words are read as apartments,
with no warning, and a part can then be blamed for trouble that it can't reach.

The floors have to be numbered in a row. If the building goes from 12 straight to 14, number its
floors 12 and 13 here, and keep the apartments' names. For a real floor that has no apartments,
write `floor 13: -`. No leak is traced through such a floor.

## The logs

A log is a CSV file with the columns `date`, `event`, `place` and `what`. Others are ignored.

    date,event,place,what,note
    2026-09-28,reported,1A,backup,Bathtub
    2026-09-30,repaired,stack-a,blockage,Rodded from the cleanout

| `event` | `place` | `what` | Meaning |
|-|-|-|-|
| `reported` | apartment | symptom | A tenant called. |
| `fixed` | apartment | symptom | The symptom was dealt with, as by repainting. |
| `repaired` | part | fault | The fault was found and mended. |
| `ruled-out` | part | fault | Somebody looked, and the part doesn't have that fault. |
| `own-cause` | apartment | symptom | The cause was found and mended, and was no shared part. |
| `no-access` | apartment | anything, or empty | Nobody could get in. |
| `nothing-found` | apartment | a part that serves it | The part seemed sound from there. |

For unrelated work, such as a broken lock, `what` is `other`. The table below has the symptoms, and
how much each counts against the faults that could cause it. The symptoms on one line are the same
*trouble*, in different words.

| Symptoms | 100 points against | 50 points against |
|-|-|-|
| `stain`, `peeling-paint`, `damp`, `drip` (wet) | drain, supply or roof `leak` | |
| `mold` | vent `blockage` | drain, supply or roof `leak` |
| `slow-drain`, `backup`, `gurgling` | drain `blockage` | |
| `sewer-smell` | drain `blockage` | drain `leak` |
| `low-pressure` | supply `corrosion` | supply `leak` |
| `rusty-water` | supply `corrosion` | |
| `stale-air`, `condensation` | vent `blockage` | |

Take care with quotes in notes. A cell that begins with a stray `"` runs on to the next `"`, even if
that's many rows later. If the two make a valid CSV cell, the rows between them are lost, with no
warning.

## How it decides

**It gathers calls into problems.** A *problem* is one spell of one trouble in one apartment. It's
one piece of evidence however often the tenant rings, until a job should have ended it. A stain,
peeling paint and mold are *damage*, which is still there after its cause is mended. So damage that
has been reported *waits* for a `fixed` row of its own.

**It holds each problem against its suspects.** A *suspect* is one fault of one part, such as a leak
in stack-a, and each has its own evidence and case. A problem counts against every suspect that
could cause it and can reach its apartment. Its points come from the table above, and fade evenly to
nothing in the year after it was last seen.

**It opens a case** when one suspect explains at least three problems, worth 200 points together.
Suspects that explain the same problems are shown as one case, with the likeliest first and each
*rival* on a `Could also be` line. An open case keeps its problems after they've faded, but shows
those only to make up three.

**It says where to look.** That's upstairs of the highest water damage for a leaking pipe, the
lowest affected apartment for a blocked drain or a corroded supply, the highest for a vent, and the
worst affected for a roof. After a `no-access` or `nothing-found` row, it passes over that apartment
for a while, lists it as tried, and names the next in line.

**It closes a case only when the cause has been dealt with.** That's when its fault is repaired or
ruled out, or when another fault is repaired that explains each of its problems at least as well. An
`own-cause` row sets an apartment's problems of that trouble *aside*, so that they count against no
part, and a case that's left with fewer than three is withdrawn.

**It checks that jobs last.** A *job* is a `fixed` row or a *repair*, which is a `repaired` or an
`own-cause` row. It has failed if it has had time to work and the trouble is back in that apartment
within 180 days. The evidence that a failed repair answered then counts again, and a case that a
part's repair closed normally reopens.

NOTES.md has the finer rules, such as how long each symptom gets to go and how ties are broken.

## Known limits

### What a log can't tell

A log doesn't say whether damage is new, so the program goes by dates and `fixed` rows.

- An old stain that's first reported more than 30 days after a repair is taken for a new one, and
  can fail a good repair. So log the damage that's there when the repair is made.
- New damage is taken for old if it's reported within those 30 days, or is painted with no call, or
  while a stain or peeling paint there is still waiting for its fix. Then it takes a drip, damp, or
  damage that's back after its fix to show that the repair failed.
- If one job deals with both a stain and peeling paint, log a `fixed` row for each. With one row,
  the other waits for good, so its return is taken for the old damage, and fails no job.
- A `fixed` row for damage that isn't waiting ends the other's wait, even if the crew left that
  alone. A later call about it, or its own fix over 30 days later, can then fail a good repair.

### Wrong answers that we know of

- **An old case can reopen, though its own repair lasted.** This happens when the same fault is
  repaired again with no new complaint in between, and that later repair fails.
- **An apartment from outside a case can fail its repair.** If it had the same trouble in the year
  before the case opened, its next complaint is blamed on the repair and reopens the case, even
  though the old trouble was mended long before.
- **A second repaint can fail a good repair.** If a ceiling was painted, turned damp within 30 days,
  and is painted again more than 30 days after the pipe's repair, with no call about a stain, that
  repaint is taken for a new stain.
- **A case gets just one chance to reopen.** If `own-cause` rows have left it too few problems when
  its repair first fails, it stays closed when more tenants ring. The repair is listed as failed,
  and the part is watched until it has enough points for a new case.
- **Repeated jobs on damp can hide that the first one failed.** If damp is treated again within its
  30 days to dry, and a third time within 30 days of that, with no calls between, the three jobs are
  taken for one problem and none is listed as failed.

## What's proved, and what's only tested

The compiler proves the following for every building and log, on any run that finishes.

- **A part is blamed only for what it could cause.** It has to serve the apartment or, for water
  from a pipe, one directly above. An apartment that's named to inspect is one that the part serves.
- **No call is lost or counted twice.** Every call up to the briefing's day belongs to a problem,
  and no suspect that could cause that problem overlooks it. Ringing again about a problem that was
  seen in the last year adds none, unless a job should have ended it by then.
- **Old damage doesn't fail a good repair.** A call about damage that's waiting for its fix, or that
  comes within 30 days after a repair of its problem, adds no problem, fails no job and reopens no
  case. A `fixed` row ends at most one wait, and is then no new problem.
- **A call shows that a job didn't last.** When it's a new problem, it fails the last 180 days' jobs
  on the apartment's previous problem of that trouble, if they've had time to work. Any call more
  than 30 days after that problem's latest repair is a new one, unless it's taken for damage that's
  waiting. No job fails before its time, and every `fixed` row is recorded as a job.
- **Evidence fades evenly,** and is worth nothing 365 days after it was last seen.
- **Enough evidence always opens a case.** No new case opens on less than three problems and 200
  points, and none is ever open on fewer than three problems, counting those that have faded.
- **A case closes just as "How it decides" says.** Nothing else closes it, not even fixing all of
  its symptoms.
- **A repair leaves no suspect watched for trouble that it explains.** It has to explain, at least
  as well, each of that suspect's problems that has points or unfixed damage. Other watched suspects
  keep their evidence, apart from the one that was repaired.
- **A problem that's aside counts against no part.** It stays aside until an `own-cause` job on that
  apartment's trouble fails.
- **A wasted visit changes no problem, no evidence and no case.**
- **Every open case reaches the briefing,** as a likeliest suspect or as a rival, with at least
  three problems. Each problem that it holds is shown while it has points, and leaving out the
  others changes no total. A rival shows no problem that its likeliest suspect doesn't.

The rest is only tested:

- Reading the files is only tested, including who's above whom and which suspects a building has.
  The proofs take the program's table of symptoms as given, and a test compares it with this page's.
- It's only tested which problems a `fixed`, `repaired` or `own-cause` row applies to, when a
  `fixed` row is a new problem, and which jobs it then fails.
- It's only tested that evidence stays until a repair or a ruling out answers it, that it comes back
  if the repair fails, and which case then reopens.
- The ranking of suspects, the order in which apartments are tried and the briefing's text are only
  tested. That includes which failed jobs, watched suspects and closed cases are listed.

The tests compare the program with an independent, slow model, on generated buildings and histories,
down to every line of the briefing apart from its spacing. Other generated histories test that the
order of rows and their repeats change nothing, and that a repair which doesn't last is noticed.
Examples test the file formats, the layout, the time zone, the exit codes and the known wrong
answers. A script runs 100,000 rows for 1,000 apartments, which takes about 2 seconds and 85 MB, and
twice as long with 20,000 visits added. Indexes and arithmetic are checked at run time.

## Working on it

`stet prove` proves the claims, and `stet test --scripts` runs the tests.

In src/, casebook.stet plays the logs in order. problems.stet gathers them into problems, and
dossier.stet keeps each suspect's evidence and case. Their `_terms` and `_lemmas` files are only for
proofs. exhibits.stet, leads.stet and inspection.stet then choose what's shown, in what order and
where to go, and briefing.stet writes it.

src/rules/ has whole briefings for each kind of rule. histories.tests compares the program with the
model, which is in plan.tests, model.tests and model_briefing.tests.
