# Reviews

## 2027-01-09, at 9986172

**No bug found.**

### What I tried
I ran the built program in a real terminal.
- **Sheets:** the example at two sites; wide, accented, right-to-left and control characters; the names `.`, `..`, `-`, `~`, a pipe, a link, the plan and a hard link to it, and names of 255 and 256 bytes; and a write that fails part of the way, which kept the earlier sheet.
- **Plans:** one cut short, one with a misspelled field, another program's JSON, one in a missing folder, ones reached through links, and two copies on one file.
- **Keys:** shortcuts under an open form, pasted text, totality past midnight, and windows from 1 by 1 up.
- **A live run** by the real clock, in another time zone, with Ctrl-S, Ctrl-Z and Ctrl-\ pressed. Each bell came within 0.05 s of its time.
- **Fitting:** 2,000 scripts of 8 to 45 bursts, built so that all could be on time, of which none lost a burst or had one late. Harder ones did (see 2 below). The slowest plan, with 10 sites and 3 cameras of 200 required bursts each, opened in 3.4 s.

### For the owner to decide
Each of these follows README.md or NOTES.md, but could hurt. The worst is first.
1. **One mistyped required burst can put a live run on yesterday.** Give a camera a required burst at C2-3 with `4000` for `1/4000`, and 20 repeats. It's BLOCKED and the site fails, but its planned 22 hours still count toward the script's end. A run that's started two hours before C2 says "21:57:56.7 since the sun returned", asks for the filter back, and lists none of today's cues, even the good ones. Should a burst that isn't taken have a say in the day?
2. **A ninth required burst can cost one in totality, however far off it is.** Take 60 s of totality, the form's usual camera with a frame gap of 0, and four required single exposures: A of 10 s at C2+9, D of 22 s at C2+14, C of 24 s at C2+25 and B of 18 s at C2+41. A and C may wait 0 s, and the others 2 s. With four required "filter on" shots at C2-600, C2-1200 and so on, A, D and B are taken. With a fifth, only A and C are. That happened in 22 of 1,500 crowded scripts, all at sites that failed already. Also, where about half of 30 to 45 tightly packed bursts could wait for minutes, 20 of 160 scripts had one dropped, late or blocked, though all could be on time. Is the limit of eight enough, when the partial phases count toward it?
3. **A sheet replaces another plan without asking.** With `plan.json` open, I wrote a sheet as `other.json`, and that plan was gone. This is the first open question in NOTES.md.
4. **Your own name hides a clash.** Two cameras with the usual filter times, one "Changed by" a blank and the other by `Ann`, say "Keeps up", even if you're Ann.
5. **Changes that aren't saved go with the terminal.** Open one plan in two copies, and make a change in each. The second says NOT SAVED, and would print its plan on quitting. But if its window is closed, its change is lost.
6. **A plan behind a link out of the start folder doesn't open.** It says "access is denied", and nothing is lost. This is the second open question in NOTES.md.
