# Notes

## Open questions about the spec

None.

## Rules that must always hold

1. Every bit of wall is soil that a worker dug and carried. Soil never appears or vanishes.
2. Air moves only through real openings. If I seal a room, nothing outside freshens or fouls it.
   While it stays sealed and no water floods it, its air never gets fresher than its freshest cell
   was, whatever is dug or built in it.
3. A worker chooses from its own needs and what it smells where it stands, and the reason that I'm
   shown is the true one.
4. Scent is my only tool. No key digs, builds, feeds or moves anything.
5. Nobody walks through soil, or has a wall built on top of them.
6. A saved colony carries on exactly where I left it, and a save that can't be read is left alone.
7. A colony that's well looked after can release a swarm in every landscape, and one that's ignored
   can't.
8. The number shown as cut off is the true one, and showing it changes nothing that a termite does.
9. `q` never loses my play unless I then press `y`.
10. Spoil is never tipped where I have earth dug, however wide the hole, and also after loading.
11. Shutting a vent never seals the nest or cuts a termite off from the queen, even when several
    vents are worked in the same moment.
12. A vent's wall is soil that a worker carried, and is never built on anyone.
13. Saving and loading never changes what a vent calls for.
14. A vent that needs opening is never left waiting while a worker that would count is within its
    call.
15. No draught blows into or out of a dead end.
16. Each swarm gets one card with its own count, even if I save and load during it.

## Other rules

- A scent spreads along tunnels and over the ground, and weakens with each step. A worker smells
  only the cell that it's in and the four beside it.
- Heat and moisture ride on the air, and also seep slowly through soil. Stale air never seeps.
- As much air leaves each indoor cell as enters it. So a passage one cell wide that's the only way to
  some part of the nest has no draught and no arrows, and a draught stops as soon as its second
  opening is shut or flooded. Air still mixes there, and may circle in a chamber or a loop.
- A season has five days. They go soft rains, drought, cold nights, downpour, and round again.
- The first season runs on until its lessons are done or skipped, and no swarm flies in it.
- Dig and build scent last four days, forage two, and alarm six hours. A harvest renews forage scent,
  and a fight renews alarm. Vent scent never fades. A cell holds one scent.
- Forage scent settles on the ground in its column, and covers the plants within five columns.
  Foragers who find nothing there soon wear it away.
- All the air under a roof is indoors, down to the ground, and termites can walk anywhere in it.
- Spoil goes to a vent that needs shutting, or else to build scent, and otherwise onto the mound.
  It's never tipped into a shaft or a room, even one that's apart from the nest. Builders also take
  loose mud from the mound, but never dig earth that isn't marked.
- The founders' nest counts as dug earth, so it takes no spoil even with its roof off. Natural
  hollows and gaps in the mound still can. A pit can be built in.
- The scent of open air comes from places where spoil can be tipped, and goes once they're all full.
- A worker with mud that smells no build scent, vent to shut or open air lets it fall where it
  stands, unless it's going to eat, shelter or fight. So a sealed nest can dig, and dig itself out.
- A fallen load, like a dead worker's, shows as a comma, blocks nothing, and lies there until a
  builder takes it. It's hidden under anything else in its cell.
- A termite whose foothold is carried off keeps its load, and gives falling as its reason, however
  hungry or alarmed it is.
- A wall has to touch something solid. Nothing needs support once it's built.
- When earth, loose mud or wall is taken out of a cell, the cell keeps its heat and moisture, and gets
  the air of an open cell beside it. The open sky counts as 0% stale, and a flooded cell counts only
  if there's no other.
- The queen's cells, her floor and the top two rows of sky can't be dug or built on.
- Builders don't look out for anyone who's left on the wrong side of a wall.
- A worker is cut off when no chain of open cells, side by side, joins it to the queen. Sky and water
  are open, and winged termites aren't counted.
- The warning that half or more of the workers are cut off comes before a lesson and all other advice,
  except on a fallen colony, ants, and a queen who's suffocating or under water.
- Vent scent goes wherever build scent may, or on a wall. A vent is shut when its cell is wall, and
  wiping it leaves the cell alone.
- `d` replaces a shut vent and `b` an open one. The other way round, they're refused as on any such
  cell, and the vent stays. Forage or alarm scent that would land on a vent is refused.
- All vents call for the same thing, and the first of these decides: open while the queen has no
  chain of open cells to the sky; open from when her air reaches 45% stale until it's down to 30%;
  shut while it's under 16°C outside or an ant has yet to turn for home; and otherwise open.
- Workers act on what the vents called for as the moment began, which is what the screen showed. If
  it's cold and there are ants too, the reason that's shown is the cold.
- The queen's air counts from before a vent was laid. An older save doesn't record whether it had
  reached 45%, so there it counts from when the save is loaded.
- An open vent that calls to be shut holds back, and calls nobody, if shutting it would part the
  queen from the sky or from a termite that's joined to her. That includes the winged, the fliers
  and the worker with the mud, but not eggs or larvae. Anyone standing in it is just waited for.
- A vent gives off scent only while it needs shutting or opening. Like build scent, it calls nobody
  to a cell that touches nothing solid, or that has a garden or young in it.
- At any hour, such a vent's line says that it can't be shut, in place of its call or its holding
  back. It names the first that's true of a garden, young (which includes an egg) and touching
  nothing solid. If all my vents are like that, the advice on cold young is as if I had none.
- A vent's line leaves out its heat, moisture and stale air when they wouldn't fit in 80 columns.
- The scent of a vent to shut is stronger than dig, build or forage scent, so masons leave those jobs
  for it.
- Only masons fetch mud for a vent, but any worker that's holding mud may shut one. Alarm, hunger and
  shelter come first.
- A vent that needs opening calls the three nearest workers that count, or as many as can get beside
  it in 198 steps. Nearest is by the steps to walk to either side of it, afresh at each moment. They
  put it before any other job. Each vent has its own three, and one that's among them for two vents
  may go to either.
- A worker counts if its jaws are free, whatever its bent, unless in that moment it's falling,
  rallying, attacking, going to eat or sheltering. So a hungry one that smells no fungus counts.
- A vent calls its three by scent, which runs out before the next worker that counts. So the
  inspector shows it as faint, and the others don't smell it. View 5 shows all of the ground that a
  vent could call from.
- Rule 3 has no exception, and workers in one cell smell the same. So any that counts and shares a
  cell with one of the three answers too, however many that is, until they draw apart.
- Of workers that are equally near a vent in different cells, it calls those that make just three,
  if any do.
- No garden is planted and no egg is bedded in a vent or on top of one, and no loose mud is taken
  from under one.
- If a vent needs shutting and there's no loose mud, that's the first advice after a warning or a
  lesson.
- Rain falls down any shaft without a roof, and more runs in from each side that has no mud on top.
- A garden is lost if it floods or its floor is dug away. A cell that's full of water blocks air,
  but termites and ants wade through it.
- When more than a third of the gardens are choked with mold, the advice says how many workers give
  weeding as their reason. Only if none does, it says that nobody is, and to wipe some scent.
- Grass doesn't grow in a drought. Each tree drops dead wood at the start of a season.
- A worker lives for 20 days, or about four without food. A larva dies after a day of not growing.
- The queen sickens after two days unfed, or in air that's 85% stale. Ants bite her only when there
  are no young to steal.
- Ants raid at dusk on a season's second and fourth days, unless the nest is sealed then. There are
  more each year. The first season has only a lone scout, each dusk from its third day.
- Two holes count as two openings only if there's soil or rock between them.
- Without an alarm, only nurses fight, and only an ant that touches them.
- Time drops to its slowest speed when a raid or a swarm begins, and stops for a card.
- A winged termite that has taken off keeps outdoors. If it's roofed over, it's lost to sight.
- A swarm is those who take off between one dusk and dawn. Its card comes when 20 or more have flown
  and none is in sight. Its later stragglers bring no card, and are in no other card's count.
- If a night sees fewer than 20 fly, they count toward the next swarm, and toward its 20.
- A flier that's still in sight as the next dusk comes is lost to sight, so two swarms never share a
  card. A colony that falls before a swarm's card has come gets only the card for its fall.
- An older save with 20 or more flown gets no card until its next swarm, which is one that hasn't
  begun to leave.
- A colony can carry on after it has swarmed.
- If a save fails during play, the bottom line says so until one succeeds.
- The card that says the colony isn't saved goes by itself if an autosave succeeds, and the game stays
  paused. `y` on it doesn't try to save again.
- The game won't start if a save can't be read, or while another game is using the same saves.
