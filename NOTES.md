# Notes

## Open questions
- **What if required bursts can't all fit?** The spec says that they're never dropped, and also that no shot is scheduled without a free camera and room. Here, a required burst that can't be on time is taken late, while its light lasts. If even that's impossible, it stays in the script as BLOCKED, with no shots scheduled. Either way the site is marked as failing, and the photographer has to choose.
- **When is a filter change too late?** The spec doesn't say. Here, the filter has to be off by the start of totality, and back on within a time after its end that the photographer gives for each camera.
- **Is a camera's "memory" its buffer or its card?** Here it has both, and a shot needs room in each.

## Rules that must always hold
1. No shot is scheduled while its camera is busy with another shot or with its filter.
2. No shot is scheduled until there's room for it in the buffer and on the card.
3. At every site, a shot stays tied to its own moment. It's never early, and it's later than I allowed only if it's required and the table says so.
4. A required burst is never dropped, and never gives up its place to an optional one.
5. A filter that comes off always has a reminder to put it back, and no shot moves that reminder.
6. When something has to go, it's the least valued: no burst is dropped for one that I value less.
7. What I've entered is never lost, by a refit, a crash or a file that can't be read.
