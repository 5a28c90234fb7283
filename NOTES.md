# Notes

## Rules that must always hold
1. No shot is scheduled while its camera is busy with another shot or with its filter.
2. No shot is scheduled until there's room for it in the buffer and on the card.
3. At every site, a shot stays tied to its own moment. It's never early, and it's later than I allowed only if it's required and the table says so.
4. A required burst is never dropped, and never gives up its place to an optional one. On a camera with up to eight of them, none is left out when there's a way to take them all.
5. When something has to go, it's the least valued: no burst is dropped for one that I value less.
6. No burst waits when it could go ahead of others and finish sooner, with no other shot any later.
7. A filter that comes off always has a reminder to put it back, which no shot moves. Once it's due, it stays on the screen of a live run until I confirm it.
8. A site fails whenever one person would have to change two filters at once. Neither that clash nor who changes a filter ever moves or removes a shot, a filter change or a reminder.
9. A live run calls the table's cues at the table's times, by the real clock, and no key pauses it or makes it drift. If it's started in the ten hours before C2, it counts down to that C2, whatever the bursts are.
10. A live run changes nothing in my plan but that site's offset, and an offset changes no row or verdict.
11. A sheet has just the rows, times and statuses that the table has for that site when I write it.
12. The program writes only the plan, and sheets in the starting folder. A sheet never replaces a file that would open as a plan, and a write that fails leaves any earlier sheet whole, and never half of a new one.
13. What I've saved in a form is never lost, by a refit, a crash or a file that can't be read, and old plans still open.

## Other rules

### Times and numbers
- A site's times are read off one clock, with no date or zone, and totality may run past midnight. Clock times are shown cut to a tenth of a second.
- Times are at most 12 hours, sizes and speeds at most 1,000,000, and repeats at most 9,999. Numbers have up to three decimal places.
- A site's offset from UTC is kept to a millisecond, and as in a clock time, `5:3` is 5:03. New sites and old plans have none.

### Fitting
- A frame takes its place in the buffer when the shutter opens, and keeps it until it's wholly written. Frames are written one at a time. Exposures and writing times are rounded up to a millisecond, and a gigabyte is 1,000 megabytes.
- A full buffer slows a burst down, frame by frame, and that counts against how long it may wait.
- A burst is never split by another. One that needs the filter on stays on its own side of the middle.
- Of the orders of required bursts that are equally good, the same plan always gets the same one. The optional bursts have no say in which required ones are taken.
- A less valued burst may hold up a more valued one, but only within that one's wait.
- Needless waits are ended once it's settled which bursts are taken, so that never adds or loses one. If two bursts could go ahead into the same gap, the more valued one does.
- A burst that's left out only blames the buffer if a place is found for it on a camera whose buffer never fills, and none with the real buffer. If the search just missed a place, that's an overlap. An overlap names the better burst that takes up most of its time.

### Filters
- If totality is too short for a filter's two times, it goes back as soon as it's off. Its rows can't be deleted, except by saying that the camera has no filter, and then "Changed by" goes with its other figures.
- In "Changed by", an accented letter is the same whether it's typed as one character or two.
- A row is one problem, however many things are wrong with it.

### Rehearsals and live runs
- A rehearsal runs from 10 seconds before the first cue to 10 after the last, and always covers totality. It never shows hours.
- Both call out blocked bursts, and leave out dropped ones. In a live run, a cue at the very instant that it starts counts as passed already.
- In choosing a live run's day, a script is over at C3 or when all its cues have ended, whichever is later, within the limits that README.md gives.
- The banner names every filter that's due. In a live run, its two seconds between bells are counted from when it goes up. Passing a filter's cue again brings back a reminder that was confirmed, and one that wasn't keeps its place.
- In a live run, `+` and `-` do nothing if they would take the offset past 14 hours. Ctrl-Z does nothing, since it would stop the bell.
- The large digits are narrower when the words beside them need the room, and are left out if even that isn't enough.

### The screen
- With many cameras, the strips show four, and a rehearsal or a live run shows the state of the first six, and as many of the next cues as there's room for. At 80 by 24 with six cameras, that's two.
- The sites page lists the verdicts of the first eight cameras, and the cameras page those at the first ten sites. A site's own verdict and its script cover every camera.
- A camera's name has 8 columns beside a strip, 10 in the script's table, and 20 in a rehearsal's lists and the sites page's. At 80 by 24 or larger, different names never look the same there. A name that fits stays as it is, unless it would be drawn just like another's, as when they differ only in an invisible character. Then it gets its number too.
- In any form, "Check" and a field's name appear at Enter, and go as soon as that field and those above it are valid.

### Files
- If a save fails, the screen says so, and it's tried again every two seconds. If it still fails at the end, the plan is printed and the program exits with 1. A file that something else has changed is never overwritten. In a live run, a save doesn't wait for another copy's to finish, but fails and is tried again.
- A sheet's form always offers `script.txt`, whatever I last called one. Spaces at the ends of the name don't count.
- A sheet is UTF-8, with each camera's whole name and no number. A control character in a name is written as U+FFFD, so that it can't break a row.
- Before a sheet replaces a file, all of that file is read, which takes seconds and twice its size in memory for one of gigabytes. If it can't be read, or it changes meanwhile, it's left alone. A file that holds just `{}` opens as an empty plan, so it counts as one. For a link, the form says that access is denied, or that the file is a plan.
- A sheet that wasn't written is only tried again at Enter, and the form's reason stays until then. If a disk fails at a write's very last step, the form says so, though the whole new sheet may already have replaced the earlier one.
