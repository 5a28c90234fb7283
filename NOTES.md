# Notes

## Open questions
- With more than eight required bursts, a LATE one could sometimes go ahead into a gap if an optional burst weren't there. Since no burst that's taken may be lost to end a wait, the optional one stays, and the required one stays LATE. That was so in about 1 in 6,000 crowded scripts. Would you rather lose the optional one there?

## Rules that must always hold
1. No shot is scheduled while its camera is busy with another shot or with its filter.
2. No shot is scheduled until there's room for it in the buffer and on the card.
3. At every site, a shot stays tied to its own moment. It's never early, and it's later than I allowed only if it's required and the table says so.
4. A required burst is never dropped, and never gives up its place to an optional one.
5. A filter that comes off always has a reminder to put it back, and no shot moves that reminder.
6. When something has to go, it's the least valued: no burst is dropped for one that I value less.
7. What I've saved in a form is never lost, by a refit, a crash or a file that can't be read.
8. On a camera with up to eight required bursts, none is left out when there's a way to take them all.
9. A site fails whenever one person would have to change two filters at once.
10. A clash, and who changes a filter, never move or remove a shot, a filter change or a reminder.
11. Old plans still open, and one with no clash has the same rows, statuses and verdicts as it had, but for ending a needless wait (rule 19) or no longer blaming the buffer falsely.
12. A live run calls the table's cues at the table's times, by the real clock. No key pauses it or makes it drift.
13. Once a filter is due, its reminder stays on a live run's screen until I confirm it.
14. A live run changes nothing in my plan but that site's offset, and an offset changes no row or verdict.
15. A sheet has just the rows, times and statuses that the table has for that site when I write it.
16. A write that fails leaves any earlier sheet whole, and never half of a new one.
17. A sheet never replaces a file that would open as a plan.
18. A live run that's started in the ten hours before C2 counts down to that C2, whatever the bursts are.
19. No burst waits when it could go ahead of others and finish sooner, with no other shot any later.
20. The program writes only the plan, and sheets in the starting folder.

## Other rules
- If required bursts can't all fit, as many as possible are taken, LATE if need be, while their light lasts. Any that's left over stays in the script as BLOCKED, with no shots.
- A filter has to be off by the start of totality, and back on within the camera's bare sun limit after its end.
- A camera's memory is both its buffer and its card.
- The middle is halfway between the two contacts. A site's times are read off one clock, with no date or zone, and totality may run past midnight.
- A frame takes its place in the buffer when the shutter opens, and keeps it until it's wholly written. Frames are written one at a time. Exposures and writing times are rounded up to a millisecond, and a gigabyte is 1,000 megabytes.
- A full buffer slows a burst down, frame by frame, and that counts against how long it may wait.
- A burst is kept or dropped whole, and is never split by another. Of two with the same value, the one entered first is kept.
- Of the orders of required bursts that are equally good, the same plan always gets the same one. The optional bursts have no say in which required ones are taken.
- A burst that's left out only blames the buffer if a place is found for it on a camera whose buffer never fills, and none with the real buffer. If the search just missed a place, that's an overlap.
- A burst that's left out for an overlap names the better burst that takes up most of its time.
- A less valued burst may hold up a more valued one, but only within that one's wait. It never makes a late one later, but see the open question.
- Needless waits are ended once it's settled which bursts are taken, so that never adds or loses one. If two bursts could go ahead into the same gap, the more valued one does.
- A camera's filter comes off once, timed from C2, and goes back once, timed from C3. If totality is too short for that, it goes back as soon as it's off. Those rows can't be deleted, except by saying that the camera has no filter.
- Of several cameras that a row clashes with, it names the one whose clashing change starts first, and then the one entered first. A row is one problem, however many things are wrong with it.
- "Changed by" is one of the filter's figures, so it goes with them if I say that the camera has no filter. "Me" is the same person as a blank, whatever its capitals or spaces at the ends. An accented letter is the same whether it's typed as one character or two.
- A burst that needs the filter on stays on its own side of the middle.
- A rehearsal runs from 10 seconds before the first cue to 10 after the last, and always covers totality. It calls out blocked bursts, and leaves out dropped ones.
- A site's offset from UTC is hours, then optional minutes and seconds, to a millisecond and at most 14 hours either way. As in a clock time, `5:3` is 5:03. New sites and old plans have none, and editing a site keeps it.
- A live run's time is the computer's UTC time plus the offset. It takes the earliest day whose script isn't yet a full hour over, and keeps to it. A script is over at C3 or when all its cues have ended, whichever is later, but by 12 hours after C2 at the latest. A dropped burst isn't a cue. A blocked one is, and counts only until it's called.
- A live run rings once whenever its time passes any cues, even for a second time. A cue at the very instant that it starts counts as passed already.
- A live run's banner has each filter whose cue has passed, even before the run started, and rings every two seconds, counted from when it goes up. Enter confirms the one that has waited longest. Passing a cue again brings back a reminder that was confirmed, and one that wasn't keeps its place. Confirmations aren't saved.
- In a live run, `+` and `-` change the offset by 0.1 s, or do nothing if that would take it past 14 hours. Ctrl-Z does nothing, since it would stop the bell.
- In a rehearsal or a live run, the large digits are narrower when the words beside them need the room, and are left out if even that isn't enough. A rehearsal never shows hours.
- A live run never ends by itself. Esc and `q` ask first, and any key but `y` or Ctrl-C only dismisses the question.
- With many cameras, the strips show four, and a rehearsal or a live run shows the state of the first six, and as many of the next cues as there's room for. At 80 by 24 with six cameras, that's two. The banner names every filter that's due.
- The sites page lists the verdicts of the first eight cameras, and the cameras page those at the first ten sites. A site's own verdict and its script cover every camera.
- A camera's name has 8 columns beside a strip, 10 in the script's table, and 20 in a rehearsal's lists and the sites page's. At 80 by 24 or larger, different names never look the same there. A name that fits stays as it is, unless it would be drawn just like another's, as when they differ only in an invisible character. Then it gets its number too.
- In any form, "Check" and a field's name appear at Enter, and go as soon as that field and those above it are valid.
- Clock times are shown cut to a tenth of a second.
- Times are at most 12 hours, sizes and speeds at most 1,000,000, and repeats at most 9,999. Numbers have up to three decimal places.
- If a save fails, the screen says so, and it's tried again every two seconds. If it still fails at the end, the plan is printed and the program exits with 1. A file that something else has changed is never overwritten. In a live run, a save doesn't wait for another copy's to finish, but fails and is tried again.
- A sheet's form always offers `script.txt`, whatever I last called one. Spaces at the ends of the name don't count.
- A sheet is UTF-8, with each camera's whole name and no number. A control character in a name is written as U+FFFD, so that it can't break a row.
- A sheet isn't written through a link, and the form says that access is denied, or that the file is a plan. A write that failed is only tried again at Enter. If a disk fails at a write's very last step, the form says so, though the whole new sheet may already have replaced the earlier one.
- Before a sheet replaces a file, all of that file is read, which takes seconds and twice its size in memory for one of gigabytes. If it can't be read, or it changes meanwhile, it's left alone and the form says why. A file that holds just `{}` opens as an empty plan, so it counts as one.
