# Reviews

## 2027-01-07, after "Three workers are enough to open a vent"

### Bugs

**1. After an alarm, up to half the colony still sets off to open one vent.**

- **Input.** Start a new Red Savanna colony with `--seed 7`. A moment is one press of `.`. Type `Sb`
  and wait 60 moments, `LLLkkka` and wait 60, then `jjjHHHv` and wait 60 more. That makes one shut
  vent, and an alarm that has just run out. Press `i` 21 times, to read each worker's reason.
- **Right answer.** Three are opening the vent. The ticket says "only the three nearest", and was
  filed because half the colony ran to one vent. README.md allows "a few more" in a shared cell.
- **What it did.** 10 of the 21 say "Opening a vent". In the next moments it's 8, 7, 5 and 5.
- **It happens in ordinary play.** I played the lessons' nest to the end of Cold nights with one
  vent, and laid alarm in the first shaft when ants came and the vent was shut. In all 12 games
  (seeds 7, 1, 2 and 3 in each landscape), 8 or more answered at some moment. The worst was Reed
  Flats with seed 2, at 7:00 on the third day of Cold nights: 20 of 50, then 16, 14 and 9, and three
  only after eight moments. With no alarm at all, the most in 15 seasons was 7.
- The harm is small, since the crowd thins within the hour. NOTES.md asks the owner about workers
  who share a cell, but neither it nor README.md says that it can be this many.

### For the owner to decide

Both follow NOTES.md, so I don't count them as bugs.

- **Should a vent shut when the only other way out is under water?** Water blocks air, but counts as
  a way to the sky. In a test with the queen's doorway kept full of water on a cold night, workers
  shut the second shaft, which was her only air. It went from 22% to 32% stale in nine hours. The
  45% rule would call for it to be opened, so this should slow the young at worst.
- **Should a vent say when it can't be shut?** One that's laid on a garden says "calls to be shut:
  it's cold" and stays open all season, and neither its line nor the advice says why. The advice on
  cold young also stops suggesting vent scent, since there is a vent.

### What I tried, and found nothing in

- 45 scripted games with one vent, with and without alarms. It always got a worker within three
  moments of calling, and was open within two hours.
- A vent at the mouth of a shaft, in its chimney, in both shafts, as a trail, in doorways and in
  the nursery, each through Cold nights. All were open by 11:00 each day, and no young starved.
- 90 games of up to 22 days with random dig, build, alarm and vent scent all over the map, and up to
  44 vents calling at once. Nothing panicked, and each was saved, loaded and carried on the same
  every eight hours. I looked into four of the longest waits, and saw nobody stuck between vents.
- Saves from the versions before vents and before this ticket, which load and play on. With no vent
  scent, the same keys give the same screen after 900 moments as before there were vents.
- In the built program: an empty save, saves cut short, a save that links out of its folder, a
  renamed folder, two games at once, Ctrl-C, closing the terminal, keys typed straight after `q`, and
  sizes from 1 by 1 to 300 by 90. No play was lost, and no unreadable save was touched.
