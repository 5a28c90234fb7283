# Two Minutes of Totality

A full-screen terminal program that plans and rehearses the photographs of a total eclipse. You tie bursts of exposures to the beginning (C2), middle (MID) or end (C3) of totality. It fits them to each candidate site, shows overlaps, full buffers and late filter changes, and drops the least valued bursts where a camera can't keep up.

## Running it

    stet build
    tmp/main plan.json

The file is created at your first change, and saved at every change. With an empty plan, press `x` for an example with made-up sites, Left to see it refitted to a short totality, and `r` to rehearse. Or press `a` to enter your own site, then a camera, and then bursts. It's laid out for 80 by 24 or larger.

| Key | While planning |
|-|-|
| `1` `2` `3` | Show the script, the sites or the cameras. The last two give each camera's verdict at each site |
| Up, Down | Choose a row. Below the script, two lines say what became of it, and why |
| Left, Right | Refit the script to another site |
| `a`, Enter, `d` | Add, edit or delete. In a form, Enter saves and Esc cancels |
| `r`, `q` | Rehearse, or quit |

| Key | In a rehearsal, where the bell rings at each cue |
|-|-|
| Space, `s` | Pause, or change the speed |
| Left, Right | Go to just before the last cue or the next |
| Enter | Confirm that a filter is back on |
| `r`, Esc | Restart, or leave |

## Reading the script

The strips above the table show how full each camera's buffer is, with an F at each filter change.

| Status | Meaning |
|-|-|
| `+0.3s overlap` | The burst is held up, by no more than you said it may wait |
| `dropped: buffer full` | It's optional, and left out at this site. It stays in the plan |
| `LATE: overlap` | It's required, so it's taken later than you allowed. The site fails |
| `BLOCKED: card full` | It's required, and has no place even without the optional bursts. The site fails |
| `4s TOO LATE`, `4s TOO EARLY` | A filter change leaves the camera facing the sun too long, or isn't done by totality. The site fails |

Each camera takes as many of its required bursts as any order of them can. Of those orders it uses one with the least lateness in all, where a burst's lateness is how long it finishes after its planned end plus its wait. The optional bursts are then fitted around them.

That's exact for a camera with **up to eight required bursts**. With more, the search doesn't try every order, so it may leave one out or take one later than it need be. The line under a blocked burst then says "no place was found". It only says "can't be taken" if that burst wouldn't fit even alone.

## What's proved

These hold for every plan and site, by the figures that you give for each camera.

- No shot begins until the one before it and the frame gap are over, or overlaps a change of that camera's filter.
- No shot begins without room for it in the buffer and on the card.
- No shot comes before its own moment and offset, or outside the light that it needs. An optional burst ends within the wait that it's allowed. Working out a burst's planned length is only tested.
- A burst that's scheduled has all of its frames.
- Every burst has a row in the script, and a required one is never marked as dropped. A required burst that was given a place with no optional bursts there still has one once they're added, and they never make it late, or later if it's late already.
- Every filter has a cue to put it back, at a time that no burst affects. In a rehearsal, it's among the reminders from then until it's confirmed. Drawing the reminder is only tested.

## What's only tested

- That no order of up to eight required bursts takes more of them, or as many with less lateness. The tests compare generated scripts with a model that plays every order.
- That optional bursts which fit are kept, that each burst is taken once, and that none is dropped for a less valued one. The search for an optional burst's place doesn't try every order, so on a crowded script it can now and then leave out one that would fit.
- The reasons that the table gives, the verdicts, the forms and the screens.
- Saving: after a crash the file holds the old plan or the new one, a file that can't be read is left alone, and two copies of the program don't overwrite each other.
- Size: the tests open, edit and rehearse 10 sites with 4 cameras of 200 bursts each, and a fifth with eight required bursts of 30,000 frames.
