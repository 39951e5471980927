# Reviews

## 2027-01-07, after "Three workers are enough to open a vent"

### Bugs

**1. After an alarm, up to half the colony still sets off to open one vent.**

- **Input.** Start a new Red Savanna colony with `--seed 7`. A moment is one press of `.`. Type `Sb`
  and wait 60 moments, `LLLkkka` and wait 60, then `jjjHHHv` and wait 60 more. That makes one shut
  vent, and an alarm that has just run out. Press `i` 21 times, to read each worker's reason.
- **Right answer.** Three are opening the vent. The ticket says "only the three nearest", and was
  filed because half the colony ran to one vent. README.md allows "a few more" in a shared cell.
- **What it did.** 10 of the 21 say "Opening a vent". In the next moments it's 8, 7, 5 and 5.
- **It happens in ordinary play.** I played the lessons' nest to the end of Cold nights with one
  vent, and laid alarm in the first shaft when ants came and the vent was shut. In all 12 games
  (seeds 7, 1, 2 and 3 in each landscape), 8 or more answered at some moment. The worst was Reed
  Flats with seed 2, at 7:00 on the third day of Cold nights: 20 of 50, then 16, 14 and 9, and three
  only after eight moments. With no alarm at all, the most in 15 seasons was 7.
- The harm is small, since the crowd thins within the hour. NOTES.md asks the owner about workers
  who share a cell, but neither it nor README.md says that it can be this many.

### For the owner to decide

Both follow NOTES.md, so I don't count them as bugs.

- **Should a vent shut when the only other way out is under water?** Water blocks air, but counts as
  a way to the sky. In a test with the queen's doorway kept full of water on a cold night, workers
  shut the second shaft, which was her only air. It went from 22% to 32% stale in nine hours. The
  45% rule would call for it to be opened, so this should slow the young at worst.
- **Should a vent say when it can't be shut?** One that's laid on a garden says "calls to be shut:
  it's cold" and stays open all season, and neither its line nor the advice says why. The advice on
  cold young also stops suggesting vent scent, since there is a vent.

### What I tried, and found nothing in

- 45 scripted games with one vent, with and without alarms. It always got a worker within three
  moments of calling, and was open within two hours.
- A vent at the mouth of a shaft, in its chimney, in both shafts, as a trail, in doorways and in
  the nursery, each through Cold nights. All were open by 11:00 each day, and no young starved.
- 90 games of up to 22 days with random dig, build, alarm and vent scent all over the map, and up to
  44 vents calling at once. Nothing panicked, and each was saved, loaded and carried on the same
  every eight hours. I looked into four of the longest waits, and saw nobody stuck between vents.
- Saves from the versions before vents and before this ticket, which load and play on. With no vent
  scent, the same keys give the same screen after 900 moments as before there were vents.
- In the built program: an empty save, saves cut short, a save that links out of its folder, a
  renamed folder, two games at once, Ctrl-C, closing the terminal, keys typed straight after `q`, and
  sizes from 1 by 1 to 300 by 90. No play was lost, and no unreadable save was touched.

## 2027-01-07, a second look, away from vents

### Bugs

**1. A nest with one opening has a draught in it for half the day or more.**

- **Input.** Start a new Red Savanna colony with `--seed 7`. Type `SHHHHfLLLLJDjHHHHjLLLLD4`, which
  digs one chamber under the shaft and shows the stale air. Wait 1,020 moments, and then 240 more.
- **Right answer.** No arrows in the shaft, which is one cell wide and the only opening. README.md
  says "A draught needs two openings at different heights", and the help says "arrows are draughts".
  SPEC.md wants sealing a shaft to have effects that the player can follow and learn from.
- **What it did.** At 9:00 on day 3 the shaft is a column of `↓`, with no way out for that air, and
  the advice under it says "A draught needs two openings". At 21:00 it's a column of `↑`. It had
  arrows at 13 of that day's 24 hours.
- **It grows with the nest, in every landscape.** The founders' nest has arrows for at most 25
  moments a day. In src/campaign.tests' nest, with vent scent in the second shaft, the first shaft had
  a draught strong enough for arrows in 592 of the 669 moments of Cold nights that the vent was shut
  (Red Savanna, seed 7). So a player who shuts a vent sees the draught go on. With two long
  galleries, one shaft's flow reached 89 in Cold nights, when two open shafts carry 60 to 190.
- **It isn't just drawn.** With the second shaft walled up through Cold nights, that colony lives, at
  75% stale on average. In a scratch copy with next to no such draught, it fell.

**2. "The swarm has flown!" is shown again for a straggler or two, with the whole count.**

- **Input.** The scripted player of src/campaign.tests, with `:full` care, in Red Savanna with seed 4.
  Pass time by `App.advance`, and carry on after the swarm.
- **Right answer.** One card for one swarm, which README.md says takes 20.
- **What it did.** At 22:00 on day 2 of year 2, the card says "22 winged termites have risen into the
  dusk". At 6:00, after two more have left, it stops the game again to say that 24 have. That happened
  in 5 of 18 games (seeds 1 to 6 in each landscape). The next real swarm, of 24, is announced as 48.

**3. The advice says that nobody is weeding while half the colony is.**

- **Input.** The same player in Reed Flats with seed 1, who also digs a large garden on day 10, by
  `cover(edit colony, :dig, -14, 11, 1, 3)` and `cover(edit colony, :dig, -40, 12, 45, 2)`. Read the
  screen at 10:00 on day 3 of year 2's drought.
- **Right answer.** Advice that agrees with the inspector. The reason of 27 of the 50 workers is
  "Weeding".
- **What it did.** "Mold is choking the gardens, and nobody is weeding them. Wipe some scent (x) to
  free the workers." The only scent to wipe is forage. With seeds 1 to 3, someone was weeding at 53 of
  the 63 hours that it said so. Seed 2 shows it without the extra garden too, with 17 weeding.

### For the owner to decide

- **Should a save have a checksum?** README.md names this gap. Of 200 saves with one bit flipped at
  random, 112 loaded without a word and were saved over. The other 88 were refused and left alone.
- **Should the game say when the mound is full?** After several hundred loads there's nowhere left to
  tip, and workers let each load fall in the nest: 414 of them in one game. That follows NOTES.md, but
  the mound stops growing under open sky, and the advice doesn't say why.

### What I tried, and found nothing in

- The lessons, by following their hints from 40 seeds at three paces. Every game got through them.
- Games of 42 to 62 days in each landscape, with several swarms, with galleries across most of the
  map, and with no defence. A sealed nest had no draught in its shaft.
- In the built program: 640 saves with a flipped bit, with no panic or hang. Folders for saves that
  are relative, linked, a file or oddly named, an empty `XDG_STATE_HOME`, and no `HOME`.
  Ctrl-Z and `fg`, a paste, Esc and an arrow together, resizing, and vent and dig scent over most of
  the map at full speed.
