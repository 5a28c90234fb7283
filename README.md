# Two Minutes of Totality

A full-screen terminal program that plans and rehearses the photographs of a total eclipse, and calls them on the day. You tie bursts of exposures to the beginning (C2), middle (MID) or end (C3) of totality. It fits them to each candidate site, shows overlaps, full buffers, and filter changes that are late or clash, and drops the least valued bursts where a camera can't keep up.

## Running it

    stet build
    tmp/main plan.json

The file is created at your first change, and saved at every change. With an empty plan, press `x` for an example with made-up sites, Left to see it refitted to a short totality, and `r` to rehearse. Or press `a` to enter your own site, then a camera, and then bursts. It's laid out for 80 by 24 or larger.

The plan may be behind a symbolic link, as on another disk. Changes are saved in the real file, and the link stays.

| Key | While planning |
|-|-|
| `1` `2` `3` | Show the script, the sites or the cameras. The last two give each camera's verdict at each site |
| Up, Down | Choose a row. The lines below the script name its camera, and say what became of it and why |
| Left, Right | Refit the script to another site |
| `a`, Enter, `d` | Add, edit or delete. In a form, Enter saves and Esc cancels |
| `w` | Write the chosen site's script to a file that you can print |
| `r`, `l`, `q` | Rehearse, run the script live, or quit |

| Key | In a rehearsal, where the bell rings at each cue |
|-|-|
| Space, `s` | Pause, or change the speed |
| Left, Right | Go to just before the last cue or the next |
| Enter | Confirm that a filter is back on |
| `r`, Esc | Restart, or leave |

## A sheet for the tripod

Press `w` and Enter to write the chosen site's script to `script.txt`, or give another name. It goes in the folder that you started the program in, and replaces any file of that name without asking, except the plan's own and any other that would open as a plan. **A plan that's too damaged to open is replaced** like any other file. If a sheet can't be written, the form says why. Write it again after each change.

    Center line
    Keeps up: 135 shots
    C2 18:27:10.0   MID 18:28:12.0   C3 18:29:14.0   Totality 2:04.0

    Clock       Tied to  Camera  What              Shots  Value  Status             Do
    18:26:46.0  C2-24    Tele    Last crescent         3      3  ok                 1/500 ×3 (takes 0.6s)
    18:26:54.0  C2-16    Tele    FILTER OFF                      ok                 Take the solar filter off (takes 4s)

It has every row of the table, dropped and blocked ones too. Nothing is cut short, so its lines are wide: print it in landscape, in a fixed-width font.

## On the day

A live run calls the script by the computer's clock, in UTC, plus the site's offset. The computer's time zone doesn't matter.

1. Set the computer's clock while you have a network. Turn off sleep and the screen lock, since a sleeping computer rings no bell.
2. Rehearse once with the sound up, to check that you can hear the terminal's bell. Make the window at least 80 by 24, and close any other copy of the program.
3. Choose your site with Left and Right, and press `l`. The form shows its verdict, but even a site that fails can be run.
4. Enter how far the site's clock, the one that its C2 and C3 are written in, is ahead of UTC. That's hours, and then optional minutes and seconds, as in `+2`, `-5:30` or `+0:00:01.5`, up to 14 hours either way. If the site's times are in UTC, enter `0`.
5. Check the running clock against your GPS, and put any difference into the offset. Enter saves it with the site and starts the run.
6. Check that the title says LIVE, and that the time until the sun disappears is what you expect.

| Key | In a live run |
|-|-|
| `+`, `-` | Put the site's clock ahead or back by 0.1 s, and save the new offset |
| Enter | Confirm that a filter is back on, the longest waiting first |
| Esc, `q` | Leave, or quit, if you then press `y`. Any other key only dismisses the question |
| Ctrl-C | Quit at once |

The bell rings at each cue, and every two seconds while a filter is waiting to go back on. No key pauses a run, and it never ends by itself. If the computer sleeps or its clock is set, the run follows, and rings once for all the cues that it jumped over. If the time goes back, cues and reminders come again. A new run asks again about every filter that's due.

Sites have no date, so a run takes the earliest day whose script isn't yet a full hour over, and keeps to it. A blocked burst counts only up to its cue, and every script counts as over by 12 hours after C2. If the computer's date is corrected during a run, leave and start again.

If a save fails, the screen says NOT SAVED and the run goes on. The screen and the bell do wait while the file is being written, so keep the plan on the computer's own disk, and not on a network or a slow card.

## Reading the script

The strips above the table show how full each camera's buffer is, with an F at each filter change.

A camera's name that's too long is cut short. If another begins the same way, it keeps the words that differ, as in `Cano…600mm`. If they'd still look alike, they get numbers such as `#2`, which the cameras page then shows too.

| Status | Meaning |
|-|-|
| `+0.3s overlap` | The burst is held up, by no more than you said it may wait |
| `dropped: buffer full` | It's optional, and left out at this site. It stays in the plan |
| `LATE: overlap` | It's required, so it's taken later than you allowed. The site fails |
| `BLOCKED: card full` | It's required, and has no place even without the optional bursts. The site fails |
| `4s TOO LATE`, `4s TOO EARLY` | A filter change leaves the camera facing the sun too long, or isn't done by totality. The site fails |
| `CLASH` | The same person has to change another camera's filter at the same time. The site fails |

A camera's form says who its filter is "Changed by". Blank or "me" means you, and capitals and spaces at the ends don't count. Your own name can't be known to be you, so it counts as someone else, and a clash between it and a blank isn't reported. One change may begin just as another ends. The lines below the script name the other camera in a clash, even if the row says `TOO LATE` or `TOO EARLY`. Nothing is moved for you, so stagger the times, or give a filter to someone else.

Each camera takes as many of its required bursts as any order of them can. Of those orders it uses one with the least lateness in all, where a burst's lateness is how long it finishes after its planned end plus its wait. The optional bursts are then fitted around them.

That's exact for a camera with **up to eight required bursts**. With more, a wider search looks for an order that has them all on time, and failing that, for room for each that's left out. It gives up after 2,000 dead ends, which takes about a dozen bursts that all compete. If they can't all be on time, it may take them later than they need be, and if they can't all be taken, it may not take the most. The line under a blocked burst then says "no place was found". It only says "can't be taken" if that burst wouldn't fit even alone.

The same search looks for room for each optional burst before it's dropped. Last, any burst that could finish sooner by going ahead of others, with no other shot any later, does so.

## What's proved

These hold for every plan and site, by the figures that you give for each camera. They're about what the program works out, and don't say that it always finishes or never panics.

What you type, see and hear is only tested. That's reading the forms, which key does what, sounding the bell, and putting times, counts, verdicts and names into words, on the screen or on a sheet.

**The shots**
- No shot begins until the one before it and the frame gap are over, or overlaps a change of that camera's filter.
- No shot begins without room for it in the buffer and on the card.
- No shot comes before its own moment and offset, or outside the light that it needs. An optional burst ends within the wait that it's allowed, where its planned length is the sum of its exposures and the gaps between them.
- A burst that's scheduled has all of its frames, in order, and is taken once.
- No burst waits when it could go ahead of others and finish sooner, with no other shot any later. Ending such waits loses no burst, and leaves a script that has none as it is.

**What's kept**
- If a camera has up to eight required bursts, no order of them takes more, or as many with less lateness. So none is left out when some order takes them all.
- Optional bursts never cost a required one its place. On a camera with up to eight required bursts, they never make one late, or later if it's late already. With more, they never make it later than its wait allows or the search had it, but may fill a gap that it could have gone ahead into.
- On any camera, a required burst that has its light is only left out if other required ones that are taken are in its way, however late they run.
- An optional burst that has its light is only dropped if better ones that are kept are in its way, even if each waits as long as it may. A better one is required, more valued, or valued the same and entered first.
- In those two rules, "in its way" is proved for just one order of the others. Another order might have room, since the wider search can give up. How well it does is only tested.

**The rows**
- Each site's script is the one for the present plan, and its rows are in order of time.
- Every burst has a row. It begins with the burst's first shot and ends with its last, and a row that's dropped or blocked has no shots.
- A burst's row says `ok` just when it's taken exactly as planned. It says `LATE` if it ends after its wait, which only a required one does. A required one that isn't taken says `BLOCKED`, and never `dropped`.
- A row that's dropped or blocked only says `buffer full` if, in some order that fails, of that burst and ones that are taken, a frame would have to wait for room. That this wait is what keeps the burst out is only tested.
- Every filter has a row to take it off and one to put it back, at times that no burst affects. Each says `ok` just when it's within the camera's limits and in no clash.
- A row is in a clash just when it shares some time with a change of another camera's filter by the same person. It gives the camera whose clashing change starts first, and then the one entered first. Which spellings are the same person is only tested.
- A camera or a site fails just when one of its rows is late, blocked, or a filter change that's outside its limits or in a clash. It keeps up just when nothing is dropped either.
- In a rehearsal, a filter is among the reminders from its cue until it's confirmed. Passing time and skipping confirm nothing, and confirming takes one filter that's due.

**A live run**
- Its time is the clock's latest reading plus the offset, so it can't drift. It keeps to the earliest day whose script wasn't yet an hour over when it started.
- If it's started in the ten hours before a C2, its time is counted from that C2, whatever the bursts are.
- Each time that it reads the clock, it knows whether it has passed a cue that isn't dropped.
- A filter is among the reminders once its cue has passed, even before the run started, and again whenever that cue is passed. No move of the clock removes or reorders a reminder, and confirming removes just the first.
- Starting a run, and any key during one, change no script, and nothing in the plan but that site's offset. An offset never changes a script.
- It's only tested that the run is given your site's script and the offset that you typed, that it keeps reading the clock, and that filters which fall due in one jump are listed in order.

**A sheet**
- A sheet gets one row for each of the script's, in the same order. A dropped or blocked burst has no clock time, and a row that's dropped or fails the site never says `ok`.
- A sheet is only written by replacing a file whole, and the screen only names it if that worked. Writing one changes nothing in the plan.
- A sheet never replaces a file that would open as a plan, unless some other program writes that plan in the instant after the last check.
- Before each write, the program also checks that the name isn't the open plan's, which may not have been saved yet. That this check recognizes the name is only tested.
- It's only tested that the file gets the chosen site's heading and all of those rows, lined up, and that their times and words match the screen's.

**The plan**
- Adding, replacing or deleting a site, a camera or a burst changes nothing else in the plan, and a site that's replaced keeps its offset. Fitting a plan doesn't change it, and nor does a form with a mistake. That a form makes the edit that you asked for, and keeps it, is only tested.
- The file is only written by replacing it whole, and a save that fails isn't counted as done. That every change is saved, and reads back the same, is only tested.
- The only files that the program writes are the plan that you named and sheets in the starting folder, besides the hidden files that a save briefly keeps beside them. Nothing else holds it to that, since package.stet allows any file. That a sheet isn't written through a link is only tested.

## What's only tested

- That the wider search finds an order when there is one, against a model that plays them all. The tests allow no miss in:
  - 21,000 crowded scripts of up to twelve bursts, for an optional burst that some order takes with all the better ones.
  - 1,200 crowded scripts with nine or ten required bursts, and 1,500 with up to eight among twenty distant ones, for an order that takes them all, or has them all on time.
- That ending needless waits makes no shot later, against a model that plays each frame.
- That taking away less valued bursts never changes which others are kept.
- That who changes a filter moves no shot, and the count of a site's problems.
- That cameras with different names never look the same in the table, beside the strips or in a rehearsal's lists.
- The table's other reasons, whether a blocked burst "can't be taken", the forms and the screens.
- A live run as a whole: against a plain model, with generated keys and jumps of the clock, and on a simulated computer that sleeps, has its clock set or can't save.
- Saving: each change is saved, after a crash the file holds the old plan or the new one, a file that can't be read is left alone, two copies of the program don't overwrite each other, and a plan behind a link opens and saves.
- A sheet: that its rows read as the screen's do, for generated plans, and that after a crash or a failing disk the file holds the earlier sheet or the whole new one. Also that it does replace a file that isn't a plan, and spares a plan that another copy is saving.
- Size: the tests open, edit, rehearse, write a sheet for and run 10 sites with 4 cameras of 200 bursts each, and a fifth with eight required bursts of 30,000 frames.

The limits on the numbers in a form or a file are checked as they're read. Indexes and arithmetic that the compiler can't prove safe are checked as the program runs.
