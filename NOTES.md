# Notes

## Open questions for the owner
- **How many is "several", and how fast does evidence fade?** The spec gives no numbers. Here a
  case takes three problems worth 200 points together, and a problem's points fade to nothing in a
  year, so three ceilings in six months are enough. These numbers, and the table of which fault
  causes which symptom, are a programmer's judgment. A building surveyor should look them over.
- **What does close a case?** The spec only says what doesn't. Here it's a job on a shared part:
  the fault is repaired or ruled out, or the repair of another fault explains all of the case.
- **Should the command keep its own records?** Here it saves nothing. The daily logs are the
  record, and each run reads them all, so a late or corrected row needs no special handling.

## Rules that must always hold
1. A part is blamed only for symptoms it could cause, in apartments it can reach.
2. Several calls about one unresolved problem count as one piece of evidence.
3. Fixing a symptom never closes the case about its cause. Nor does waiting.
4. Evidence only fades with time, and is gone after a year without news.
5. A case opens as soon as one fault explains enough problems, and never on fewer than three.
6. The order of the rows and files, and a log that's given twice, make no difference.
