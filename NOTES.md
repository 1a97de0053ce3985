# Notes

README.md explains the terms, and gives the main rules and the known limits.

## Rules that must always hold
1. A part is blamed only for symptoms it could cause, in apartments it can reach. A problem that's
   set aside counts against no part.
2. Several calls about one unresolved problem count as one piece of evidence. So however often a
   tenant rings about damage that's waiting for its fix, that adds no problem and fails no job.
3. Fixing a symptom never closes the case about its cause. Nor does waiting.
4. Evidence only fades with time, and is worth nothing after a year without news. A problem that's
   still worth a point is never left out for its age, so leaving out faded problems changes no
   suspect's points.
5. A case opens as soon as one fault explains enough problems. It's never open on fewer than three,
   and never shown with fewer.
6. The order of the rows and files, a log that's given twice, and moving logs into subfolders that
   aren't hidden never change the briefing.
7. Damage that's reported within 30 days after a repair that was put down to it never makes that
   repair fail.
8. A repair that doesn't last is noticed when the tenant rings, whatever old damage the apartment
   has. But a first call about peeling paint while a stain is waiting for its fix, or the reverse,
   is taken for the old damage.
9. `no-access` and `nothing-found` change only where we're sent, and never any points or case.

## Other rules

### Calls
- After a job, damp has 30 days to dry, and a drip, a smell, rusty water or bad air has 2 days to
  go. Drainage and pressure should be right the next day. A later call is a new problem, even if
  the job was on the wrong part. While a repair is having that time, a call is the same problem,
  whatever was tried before.
- A call about damage that's waiting, however late, belongs to the problem in which that damage was
  first reported, and freshens no other.
- A call that rule 8 takes for old damage belongs to the apartment's latest wet problem if that's
  unresolved and hasn't faded, and otherwise to the problem with the waiting damage. But if the one
  that's called about has been fixed during the other's wait, it counts as if nothing were waiting.
- Any other call about damage goes by its problem's latest repair. Up to 30 days after that, it's
  the same problem, whatever else was tried, and later it's a new one. With no repair, it's new if
  the problem's damage has been fixed, but not after a job on a drip or damp alone.
- Apart from waiting damage, a call after a year with no call or job starts a new problem.

### Fixes
- A stain and peeling paint that were both reported each wait for their own fix. A `fixed` row ends
  the wait of the one that it names, or if that isn't waiting, of the other, and is then no new
  problem.
- A `fixed` row is a job on the apartment's latest problem of that trouble, and is a problem itself
  if there's none. If it ends the wait of an older one that the tenant has rung about since the
  latest began, it's a job on that one too.
- A `fixed` row that ends no wait is a new problem if an earlier job should have ended its symptom
  by then, unless it comes within 30 days of another job on the same problem. Such a follow-up can
  fail like any job, but doesn't start another 30 days. A row that comes while its symptom still has
  time to go is no follow-up, so it does start them.
- Repainting after a drip or damp is part of that problem, unless the problem has been painted
  before, or has been dealt with and has had no call or job for a year.
- A `fixed` row under an old call that never got a job is that call's late job, and not fresh
  evidence.

### Repairs and rulings out
- A part's repair is put down to each problem that its fault could cause and that isn't aside, if
  that has points, has unfixed damage, or is held in a case that the repair closes. If the fault has
  an open case, it's enough that the problem had points on the day that the case opened, even if an
  earlier repair had put it to rest. With each, it's put down to that apartment's latest problem of
  that trouble. Only the next new problem of such an apartment and trouble can fail it.
- A repair puts to rest all the evidence against its fault, and against each suspect whose case it
  closes. It does so for a watched suspect too, if that has any problems with points or unfixed
  damage and the repair explains those at least as well. That adds no line to CLOSED CASES.
- What's put to rest includes the problems that are faded or aside. So if an own-cause job then
  fails, the old problem doesn't count against the mended part, and the part's repair isn't listed
  as failed.
- If any repair of a part doesn't last, the evidence that it answered comes back, with all that
  later repairs answered, and the oldest case that they closed reopens, if it would have three
  problems that day, counting the returning one. It needs no points, and gets no second chance.
  That's so for each fault that could cause the returning problem, and hasn't been ruled out since.
  A repair that had nothing new to answer counts as part of the one before it, however long ago that
  was.
- Ruling a fault out drops its evidence for good, and only new problems can accuse it again.

### Own causes
- An `own-cause` row is a repair to all of that apartment's problems of that trouble so far, however
  old. With no such problem, it does nothing. Several in a day for one trouble are one job.
- It sets nothing aside if the latest of those problems made an own-cause job fail.
- A withdrawn case's other problems still count. A case that's left with three or more stays open,
  whatever its points.
- If an own-cause job doesn't last, none of that apartment's problems of that trouble stays aside.
  They count again, except where a repair or a ruling out has put them to rest, before or while they
  were aside. A withdrawn case doesn't reopen, but a new one opens by the usual rule.

### The briefing
- A problem has faded from 365 days after it was last seen, until a later call belongs to it. If
  fewer than three of an open case's problems have points, faded ones make up three, for a rival
  too: those last seen most recently, and on a tie the later in the table. They choose the visit
  only if none has points.
- Any other faded problem has no row, and no part in a number of problems, a line of apartments, the
  ranking or the grouping of rivals. `--all` gives it its row and nothing more, and not even that if
  only a rival holds it. It still counts for which apartments are passed over, which problems a
  repair is put down to, which jobs fail, and whether a row closes, withdraws or reopens its case.
- Suspects with a case come first. Then they're ranked by points, then by problems, then by fewest
  apartments served, then by their order in the building's file. One with no case is shown once it
  explains two problems, unless a likelier one explains those and more.
- Each suspect has a line of apartments, and the visit is to the first that isn't passed over. For a
  pipe's leak, it has each apartment with water damage, highest first, after those that are over it,
  from the left. Then come the other affected apartments. Only those that the pipe serves are kept,
  each at its first place. For any other fault it has just the affected apartments. Ties go to the
  most points, and then by name. Between two with water damage, only the points of that damage
  count. An apartment with several floors is as low as its bottom one and as high as its top.
- `no-access` passes an apartment over for every suspect, on that day and the next six.
  `nothing-found` passes it over for each of that part's faults, unless one of the problems held
  against that fault began on a later day. Each that's skipped gets a `Tried` line with the latest
  such row's date, which says `nothing found` if both apply. If all are passed over, the case says
  `No apartment left to try`.
- A problem is listed under WATCHING with `no suspect left` if it has had no job, it hasn't faded,
  at least one fault could cause it, and each that could was last ruled out on or after the day of
  its first call and before the day of its latest. The lines follow the watched suspects, in the
  order in which the problems began, with or without `--all`.

### The files
- Within a day, calls come first, then fixes, then `own-cause`, `no-access` and `nothing-found`,
  then faults ruled out, then repairs. Rows of one kind go by the place's name, and then by the
  symptom's order in README.md's table, or leak first.
- Rows dated after the briefing's day are left out. Without `--on`, a warning counts them.
- A row whose `what` is `other` is skipped, unless it's a `no-access` row, or a `nothing-found` row
  in a building that has a part named `other`.
- Names and keywords ignore case, and a name has no spaces. A log may write `slow drain` for
  `slow-drain`.
- A log's cells may be separated by commas, semicolons, tabs or bars.
- Floor 0 counts among the numbers that can't be skipped. The message names the lowest that's
  missing, at the line of the next floor up.
- The first mistake in any file stops the run, and so does a folder with no `.csv` files at any
  depth, or a subfolder that can't be read. So does a link named like a log that leads out of the
  folder on the command line, since the program may not look at what's there.
