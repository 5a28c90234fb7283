# Reviews

## 2027-01-09, at 9986172

**No bug found.**

### What I tried
I ran the built program in a real terminal.
- **Sheets:** the example at two sites; wide, accented, right-to-left and control characters; the names `.`, `..`, `-`, `~`, a pipe, a link, the plan and a hard link to it, and names of 255 and 256 bytes; and a write that fails part of the way, which kept the earlier sheet.
- **Plans:** one cut short, one with a misspelled field, another program's JSON, one in a missing folder, ones reached through links, and two copies on one file.
- **Keys:** shortcuts under an open form, pasted text, totality past midnight, and windows from 1 by 1 up.
- **A live run** by the real clock, in another time zone, with Ctrl-S, Ctrl-Z and Ctrl-\ pressed. Each bell came within 0.05 s of its time.
- **Fitting:** 2,000 scripts of 8 to 45 bursts, built so that all could be on time, of which none lost a burst or had one late. Harder ones did (see 2 below). The slowest plan, with 10 sites and 3 cameras of 200 required bursts each, opened in 3.4 s.

### For the owner to decide
Each of these follows README.md or NOTES.md, but could hurt. The worst is first.
1. **One mistyped required burst can put a live run on yesterday.** Give a camera a required burst at C2-3 with `4000` for `1/4000`, and 20 repeats. It's BLOCKED and the site fails, but its planned 22 hours still count toward the script's end. A run that's started two hours before C2 says "21:57:56.7 since the sun returned", asks for the filter back, and lists none of today's cues, even the good ones. Should a burst that isn't taken have a say in the day?
2. **A ninth required burst can cost one in totality, however far off it is.** Take 60 s of totality, the form's usual camera with a frame gap of 0, and four required single exposures: A of 10 s at C2+9, D of 22 s at C2+14, C of 24 s at C2+25 and B of 18 s at C2+41. A and C may wait 0 s, and the others 2 s. With four required "filter on" shots at C2-600, C2-1200 and so on, A, D and B are taken. With a fifth, only A and C are. That happened in 22 of 1,500 crowded scripts, all at sites that failed already. Also, where about half of 30 to 45 tightly packed bursts could wait for minutes, 20 of 160 scripts had one dropped, late or blocked, though all could be on time. Is the limit of eight enough, when the partial phases count toward it?
3. **A sheet replaces another plan without asking.** With `plan.json` open, I wrote a sheet as `other.json`, and that plan was gone. This is the first open question in NOTES.md.
4. **Your own name hides a clash.** Two cameras with the usual filter times, one "Changed by" a blank and the other by `Ann`, say "Keeps up", even if you're Ann.
5. **Changes that aren't saved go with the terminal.** Open one plan in two copies, and make a change in each. The second says NOT SAVED, and would print its plan on quitting. But if its window is closed, its change is lost.
6. **A plan behind a link out of the start folder doesn't open.** It says "access is denied", and nothing is lost. This is the second open question in NOTES.md.

## 2027-01-09, second review, at 70c60b4

**Two bugs found.** Both are rare, and neither loses data.

### Bugs
Both use a site with C2 at 10:00:00 and C3 at 10:02:00, and one camera with the form's usual figures. Every burst is tied to C2 and needs totality.

1. **A required shot is put off for 18 s, though the camera is idle at its time.** Add these bursts:

   | Name | Offset | Exposures | Repeats | Value | May wait |
   |-|-|-|-|-|-|
   | Corona | 70 | 1/125 | 1 | r | 20 |
   | Earthshine | 69 | 4 | 2 | 6 | 20 |
   | Prominences | 75 | 2 | 2 | 1 | 0 |

   - **Right answer:** Corona is `ok` at 10:01:10.0. The camera has nothing to do until 10:01:15.0, so that moves no other shot. Change Corona's wait to 0, and the program gives just that script. The wait isn't exceeded, but README.md says that this status means that a burst "is held up", and nothing holds this one up.
   - **What it did:** The table and the sheet have Prominences at 10:01:15.0, Earthshine at 10:01:19.5, and Corona at 10:01:28.0 with `+18s overlap`. The line below says "Waits 18s: it overlaps Earthshine", which begins 9.5 s after Corona's moment.
   - In 120,000 random scripts of 3 to 9 bursts, 55 bursts waited when they could have begun on time without delaying any other. Of those, 24 were required.

2. **A burst is left out for "buffer full" when the buffer can't fill.** Add eleven required bursts of one exposure each, in this order:

   | Name | A | B | C | D | E | F | G | H | I | J | K |
   |-|-|-|-|-|-|-|-|-|-|-|-|
   | Offset | 37 | 19 | 20 | 51 | 47 | 71 | 15 | 7 | 1 | 16 | 5 |
   | Exposures | 4 | 15 | 4 | 15 | 20 | 2 | 15 | 20 | 15 | 1 | 4 |
   | May wait | 60 | 10 | 2 | 2 | 30 | 60 | 30 | 60 | 120 | 2 | 30 |

   - **Right answer:** The order I G B A C D E F H J K takes them all by C2+118.5. README.md allows the search to miss that, but then D is lost to an overlap. The buffer holds 20 frames, and the whole plan has 11.
   - **What it did:** D says `BLOCKED: buffer full`, and "no place was found: the buffer fills faster than the card is written". That sends me for a faster card, which can't help: it says `buffer full` even with a buffer of 1,000,000 MB that's written at 1,000,000 MB/s.
   - That happened in 587 of 905,200 crowded scripts of 10 to 19 required frames. Optional bursts get a false `dropped: buffer full` too, more rarely. The smallest such script that I found had 14 bursts of one frame each.

### What else I tried
I ran the built program in a real terminal, and found nothing wrong in these.
- **Clock times:** every burst's start in those 120,000 scripts, against a model of the shutter and the buffer.
- **Keys:** 120 plans, each given 1,000 random edits, keys, clicks and resizes, with odd names and numbers at their limits, and reopened halfway. None panicked or failed to reopen. Also the burst form with eight cameras, two of them with one name.
- **Plans:** one that's empty, doubled, inside another, with a repeated field, with four decimal places, with a byte-order mark, or with no "Changed by"; one deleted or replaced while open; one above the start folder; and a start folder reached through a link.
- **A live run** started with two filters due, with a resize, a paste and Ctrl-Z under its question.
- **Size:** 600 bursts on a camera, 40 cameras at 50 sites, and 200 bursts beside 19,000 time-lapse frames at 10 sites. The slowest opened in 4.7 s.

I have nothing to add to the first review's list for the owner.
