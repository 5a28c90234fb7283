# Two Minutes of Totality

This is a full-screen terminal program for photographing a total eclipse of the sun. You say which pictures you want, and what your cameras can do. It works out a timed script for each site that you might shoot from, and shows where a camera can't keep up or a solar filter is changed too late. You can then rehearse the script, print it, and have it called out on the day.

## The words it uses

- **Totality** is the time when the moon hides all of the sun. It begins at second contact, **C2**, and ends at third contact, **C3**. **MID** is halfway between them. A **site** is a place with its own times for C2 and C3.
- A **burst** is a run of exposures on one camera, which is taken whole or not at all. You tie it to C2, MID or C3, plus or minus some seconds, so it moves with that moment from site to site. It also names the light that it needs, which is totality, the filter off or the filter on.
- A burst's **value** is from 1 to 9, or `r` for **required**. Where there isn't room for everything, the least valued are dropped, and of two with the same value, the one entered later. A required burst is never dropped. If it's taken too late, or can't be taken, the site fails.
- A burst's **wait** is how much later than planned it may finish, if the camera is busy.
- A camera's memory is its **buffer**, which holds each picture until it's written, and its **card**.
- A camera's solar **filter** comes off once, timed from C2, and goes back once, timed from C3. It has to be off when totality begins. The camera's **bare sun limit** says how long it may be off before C2, and after C3.
- A **plan** is all your sites, cameras and bursts. Fitting it to one site gives that site's **script**, which is a table of bursts and filter changes. A **cue** is the start of one of those.

## Running it

    stet build
    tmp/main plan.json

Use a terminal of at least 80 by 24. The file is created at your first change, and saved at every change. It may be behind a symbolic link, as on another disk. Changes are then saved in the real file, and the link stays.

## A first plan

Start with no `plan.json`. In a form, Tab goes to the next field, Ctrl-U clears a field, and Enter saves.

1. Add a site. Press `a`, and type `Ridge`, Tab, `10:00:00`, Tab, `10:02:00` and Enter.
2. Add a camera with the figures that the form offers. Press `a`, and type `Tele` and Enter.
3. Add a required burst in the middle of totality. Press `a`, and type `Corona`. Tab down the form, clearing and setting Exposures to `1/125 2`, Repeats to `6` and Value to `r`. Press Enter.
4. Add an optional burst. Press `a`, and type `Prominences`. Tab to "Tied to", and press Left for C2. Clear and set Offset to `15` and Repeats to `20`. Press Enter.

The screen says "Keeps up: 32 shots", above this script:

    Clock      Tied to Camera What                 Shots Value Status
    09:59:45.0 C2-15   Tele   FILTER OFF                       ok
    10:00:15.0 C2+15   Tele   Prominences             20     5 ok
    10:01:00.0 MID+0   Tele   Corona                  12   req ok
    10:02:10.0 C3+10   Tele   FILTER ON                        ok

5. Add a site with only 36 seconds of totality. Press `2` for the sites and `a`, and type `Quay`, Tab, `10:00:30`, Tab, `10:01:06` and Enter. Press `1` to go back to the script.

The script has been refitted to Quay, and the screen says "Trimmed: 12 shots, 1 burst dropped":

    Clock      Tied to Camera What                 Shots Value Status
    10:00:15.0 C2-15   Tele   FILTER OFF                       ok
    --         C2+15   Tele   Prominences             20     5 dropped: overlap
    10:00:48.0 MID+0   Tele   Corona                  12   req ok
    10:01:16.0 C3+10   Tele   FILTER ON                        ok

The last line under the table gives the reason: "Dropped at this site: it overlaps Corona." Press Left for Ridge, where Prominences is still taken, `r` to rehearse, or `q` to quit.

## The keys

| Key | While planning |
|-|-|
| `1` `2` `3` | Show the script, the sites or the cameras. The last two give each camera's verdict at each site |
| Up, Down | Choose a row, which on the sites page chooses the site. The lines below the script name a row's camera, and say what became of it and why |
| Left, Right | On the script page only, refit the script to another site |
| `a`, Enter, `d` | Add, edit or delete. In a form, Enter saves and Esc cancels |
| `x` | Fill an empty plan with a larger example, whose sites are made up |
| `w` | Write the chosen site's script to a file that you can print |
| `r`, `l`, `q` | Rehearse, run the script live, or quit |

| Key | In a rehearsal, where the bell rings at each cue |
|-|-|
| Space, `s` | Pause, or change the speed |
| Left, Right | Go to just before the last cue or the next |
| Enter | Confirm that a filter is back on |
| `r`, Esc | Restart, or leave |

## Reading the script

Each camera and each site gets a verdict. "Keeps up" means that nothing is lost, "Trimmed" that only optional bursts are, and "FAILS" that a row has one of the last four statuses below.

The strips above the table show how full each camera's buffer is, with an F at each filter change.

A camera's name that's too long is cut short. If another begins the same way, it keeps the words that differ, as in `Cano…600mm`. If they'd still look alike, they get numbers such as `#2`, which the cameras page then shows too.

| Status | Meaning |
|-|-|
| `+0.3s overlap` | The burst is held up, by no more than you said it may wait |
| `dropped: buffer full` | It's optional, and left out at this site. It stays in the plan |
| `LATE: overlap` | It's required, so it's taken later than you allowed. The site fails |
| `BLOCKED: card full` | It's required, and has no place even without the optional bursts. The site fails |
| `4s TOO LATE`, `4s TOO EARLY` | A filter change leaves the camera facing the sun too long, or isn't done by totality. The site fails |
| `CLASH` | The same person has to change another camera's filter at the same time. The site fails |

A camera's form says who its filter is "Changed by". Blank or "me" means you, and capitals and spaces at the ends don't count. Your own name can't be known to be you, so it counts as someone else, and a clash between it and a blank isn't reported. One change may begin just as another ends. The lines below the script name the other camera in a clash, even if the row says `TOO LATE` or `TOO EARLY`. Nothing is moved for you, so stagger the times, or give a filter to someone else.

## A sheet for the tripod

Press `w` and Enter to write the chosen site's script to `script.txt`, or give another name. It goes in the folder that you started the program in, and replaces any file of that name without asking, except the plan's own and any other that would open as a plan. **A plan that's too damaged to open is replaced** like any other file. A sheet isn't written through a link. If one can't be written, the form says why. Write it again after each change. The sheet for the example that `x` gives begins like this:

    Center line
    Keeps up: 135 shots
    C2 18:27:10.0   MID 18:28:12.0   C3 18:29:14.0   Totality 2:04.0

    Clock       Tied to  Camera  What              Shots  Value  Status             Do
    18:26:46.0  C2-24    Tele    Last crescent         3      3  ok                 1/500 ×3 (takes 0.6s)
    18:26:54.0  C2-16    Tele    FILTER OFF                      ok                 Take the solar filter off (takes 4s)

It has every row of the table, dropped and blocked ones too. Nothing is cut short, so its lines are wide: print it in landscape, in a fixed-width font.

## On the day

A live run calls the script by the computer's clock, in UTC, plus an offset that you give for the site. The computer's time zone doesn't matter.

1. Set the computer's clock while you have a network. Turn off sleep and the screen lock, since a sleeping computer rings no bell.
2. Rehearse once with the sound up, to check that you can hear the terminal's bell. Make the window at least 80 by 24, and close any other copy of the program.
3. On the script page, choose your site with Left and Right, and press `l`. The form shows its verdict, but even a site that fails can be run.
4. Enter how far the site's clock, the one that its C2 and C3 are written in, is ahead of UTC. That's hours, and then optional minutes and seconds, as in `+2`, `-5:30` or `+0:00:01.5`, up to 14 hours either way. If the site's times are in UTC, enter `0`.
5. Check the running clock against your GPS, and put any difference into the offset. Enter saves it with the site and starts the run.
6. Check that the title says LIVE, and that the time until the sun disappears is what you expect.

| Key | In a live run |
|-|-|
| `+`, `-` | Put the site's clock ahead or back by 0.1 s, and save the new offset |
| Enter | Confirm that a filter is back on, the longest waiting first |
| Esc, `q` | Leave, or quit, if you then press `y`. Any other key only dismisses the question |
| Ctrl-C | Quit at once |

The bell rings at each cue, and every two seconds while a filter is waiting to go back on. No key pauses a run, and it never ends by itself. If the computer sleeps or its clock is set, the run follows, and rings once for all the cues that it jumped over. If the time goes back, cues and reminders come again. A new run asks again about every filter that's due.

Sites have no date, so a run takes the earliest day whose script isn't yet a full hour over, and keeps to it. A blocked burst counts only up to its cue, and every script counts as over by 12 hours after C2. If the computer's date is corrected during a run, leave and start again.

If a save fails, the screen says NOT SAVED and the run goes on. The screen and the bell do wait while the file is being written, so keep the plan on the computer's own disk, and not on a network or a slow card.

## How bursts are fitted, and the limits of that

Each camera takes as many of its required bursts as any order of them can, late if need be, while their light lasts. Of those orders it uses one with the least lateness in all, where a burst's lateness is how long it finishes after its planned end plus its wait. The optional bursts are then fitted around them, from the most valued down.

That's exact for a camera with **up to eight required bursts**. With more, a wider search looks for an order that has them all on time, and failing that, for room for each that's left out. It gives up after 2,000 dead ends, which takes about a dozen bursts that all compete. If they can't all be on time, it may take them later than they need be, and if they can't all be taken, it may not take the most. The line under a blocked burst then says "no place was found". It only says "can't be taken" if that burst wouldn't fit even alone.

The same search looks for room for each optional burst before it's dropped. Last, any burst that could finish sooner by going ahead of others, with no other shot any later, does so.

On a camera with more than eight required bursts, an optional one may be in a gap that a LATE one could otherwise go ahead into. The optional one stays, and the required one stays LATE. That was so in about 1 of 6,000 crowded scripts.

## What's proved

These hold for every plan and site, by the figures that you give for each camera. They're about what the program works out, and not how it's typed in or shown. They don't say that it always finishes or never panics.

**The shots**
- No shot begins until the one before it and the frame gap are over, or overlaps a change of that camera's filter.
- No shot begins without room for it in the buffer and on the card.
- No shot comes before its own moment and offset, or outside the light that it needs. An optional burst ends within the wait that it's allowed, where its planned length is the sum of its exposures and the gaps between them.
- A burst that's scheduled has all of its frames, in order, and is taken once.
- No burst waits when it could go ahead of others and finish sooner, with no other shot any later. Ending such waits loses no burst, and leaves a script that has none as it is.

**What's kept**
- If a camera has up to eight required bursts, no order of them takes more, or as many with less lateness. So none is left out when some order takes them all.
- Optional bursts never cost a required one its place. On a camera with up to eight required bursts, they never make one late, or later if it's late already. With more, a required one ends within its wait, or no later than the search for required bursts had it.
- On any camera, a required burst is only left out if it doesn't fit even alone, or if other required ones that are taken are in its way, however late they run.
- An optional burst is only dropped if it doesn't fit even alone, or if better ones that are kept are in its way, even if each waits as long as it may. A better one is required, more valued, or valued the same and entered first.
- In those two rules, "in its way" is proved for just one order of the others. Another order might have room, since the wider search can give up.

**The rows**
- Each site's script is the one for the present plan, and its rows are in order of time.
- Every burst has a row. It begins with the burst's first shot and ends with its last, and a row that's dropped or blocked has no shots.
- A burst's row says `ok` just when it's taken exactly as planned. It says `LATE` if it ends after its wait, which only a required one does. A required one that isn't taken says `BLOCKED`, and never `dropped`.
- A full buffer is only given as the reason for leaving a burst out if a frame would have to wait for room, in some order that fails, of that burst and ones that are taken.
- Every filter has a row to take it off and one to put it back, at times that no burst affects. Each says `ok` just when it's within the camera's limits and in no clash.
- A row is in a clash just when it shares some time with a change of another camera's filter by the same person. It gives the camera whose clashing change starts first, and then the one entered first.
- A camera or a site fails just when one of its rows is late, blocked, or a filter change that's outside its limits or in a clash. It keeps up just when nothing is dropped either.
- In a rehearsal, a filter is among the reminders from its cue until it's confirmed. Passing time and skipping confirm nothing, and confirming takes one filter that's due.

**A live run**
- A live run's time is the clock's latest reading plus the offset, so it can't drift. It keeps to the earliest day whose script wasn't yet an hour over when it started.
- If it's started in the ten hours before a C2, its time is counted from that C2, whatever the bursts are.
- Each time that it reads the clock, it knows whether it has passed a cue that isn't dropped.
- A filter is among the reminders once its cue has passed, even before the run started, and again whenever that cue is passed. No move of the clock removes or reorders a reminder, and confirming removes just the first.
- Starting a run, and any key during one, change no script, and nothing in the plan but that site's offset. An offset never changes a script.

**A sheet**
- The rows that are made for a sheet are one for each of the script's, in the same order. A dropped or blocked burst has no clock time, and a row that's dropped or fails the site never says `ok`.
- A sheet is only written by replacing a file whole, and the screen only names it if that worked. Writing one changes nothing in the plan.
- A sheet never replaces a file that would open as a plan, unless some other program writes that plan in the instant after the last check.
- Before each write, the program also runs its check that the name isn't the open plan's, which may not have been saved yet.

**The plan**
- Adding, replacing or deleting a site, a camera or a burst changes nothing else in the plan, and a site that's replaced keeps its offset. Fitting a plan doesn't change it, and nor does a form with a mistake.
- The file is only written by replacing it whole, and a save that fails isn't counted as done.
- The only files that the program writes are the plan that you named and sheets in the starting folder, besides the hidden files that a save briefly keeps beside them. Nothing else holds it to that, since package.stet allows any file.

## What's only tested

**What you type, see and hear**
- Reading the forms, which key does what and sounding the bell are only tested. So is putting times, counts, verdicts and names into words, on the screen or on a sheet.
- A form makes the edit that you asked for, and keeps it.
- Cameras with different names never look the same in the table, beside the strips or in a rehearsal's lists.
- The first plan above gives the tables that are shown.

**The fit**
- The wider search finds an order when there is one. It's compared with a model that plays them all, and the tests allow no miss in:
  - 21,000 crowded scripts of up to twelve bursts, for an optional burst that some order takes with all the better ones.
  - 1,200 crowded scripts with nine or ten required bursts, and 1,500 with up to eight among twenty distant ones, for an order that takes them all, or has them all on time.
- Ending needless waits makes no shot later, by a model that plays each frame.
- Taking away less valued bursts never changes which others are kept.
- The table gives the right reason for a delay or a loss. That includes whether a full buffer is what really keeps a burst out, and whether a blocked burst "can't be taken".
- The right spellings count as the same person, who changes a filter moves no shot, and a site's problems are counted correctly.

**A live run**
- It's given your site's script and the offset that you typed, and it keeps reading the clock. Filters that fall due in one jump are listed in order.
- The run as a whole agrees with a plain model, under generated keys and jumps of the clock. It's also run on a simulated computer that sleeps, has its clock set or can't save.

**A sheet**
- The file gets the chosen site's heading and all of its rows, lined up, and they read as the screen's do.
- After a crash or a failing disk, the file holds the earlier sheet or the whole new one.
- The open plan's name is recognized, and a plan that another copy is saving is spared. A sheet isn't written through a link or into a pipe, and it does replace a file that isn't a plan.

**The plan**
- Each change is saved and reads back the same, and old plans still open. After a crash, the file holds the old plan or the new one.
- A file that can't be read is left alone, two copies of the program don't overwrite each other, and a plan behind a link opens and saves.
- The tests open, edit, rehearse, write a sheet for and run a plan of 10 sites. It has 4 cameras of 200 bursts each, and a fifth with eight required bursts of 30,000 frames.

The limits on the numbers in a form or a file are checked as they're read. Indexes and arithmetic that the compiler can't prove safe are checked as the program runs.
