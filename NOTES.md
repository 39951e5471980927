# Notes

## Open questions about the spec

None.

## Rules that must always hold

1. Soil never appears or vanishes, and nobody walks through it. Every bit of wall, in a vent too, is
   soil that a worker dug and carried, and is never built on anyone.
2. Air moves only through real gaps, and as much leaves each indoor cell as enters it. So no draught
   blows into or out of a dead end, and one stops as soon as its second opening is shut or flooded.
   If I seal a room, nothing outside freshens or fouls it. While it stays sealed and no water floods
   it, its air never gets fresher than its freshest cell was, whatever is dug or built in it.
3. A worker chooses from its own needs and what it smells where it stands, and the reason that I'm
   shown is the true one.
4. Scent is my only tool. No key digs, builds, feeds or moves anything.
5. A saved colony carries on exactly where I left it, down to what its vents call for, and a save
   that can't be read is left alone. `q` never loses my play unless I then press `y`.
6. A colony that's well looked after can release a swarm in every landscape, and one that's ignored
   can't.
7. The number shown as cut off is the true one, and showing it changes nothing that a termite does.
   It counts the workers that no chain of open cells, side by side, joins to the queen. Sky and
   water are open, and winged termites aren't counted.
8. Spoil is never tipped where I have earth dug, however wide the hole, and also after loading.
9. Shutting a vent never seals the nest or cuts a termite off from the queen, even when several
   vents are worked in the same moment. A vent that would do either holds back, and gives off no
   scent. That protects the winged, the fliers and the worker with the mud, but not eggs or larvae.
   Anyone who's standing in the vent is just waited for.
10. A vent that needs opening is never left waiting while a free worker can get beside it in 198
    steps. At each moment its scent reaches the three nearest, by the steps to either side of it,
    and runs out before the next. They put it before any other job. A worker of any bent is free if
    its jaws are, unless it's falling, rallying, attacking, going to eat or sheltering. Of those
    equally near, it takes the cells that make just three, if any do, but by rule 3 it can't split a
    cell. Each vent has its own three, and a worker that's among them for two vents may go to
    either.
11. Each swarm gets one card with its own count, even if I save and load during it.

## Other rules

**Scent**

- A scent spreads along tunnels and over the ground, and weakens with each step. A worker smells
  only the cell that it's in and the four beside it.
- Dig and build scent last four days, forage two, and alarm six hours. A harvest renews forage
  scent, and a fight renews alarm. A cell holds one scent.
- Forage scent settles on the ground in its column, and covers the plants within five columns.
  Foragers who find nothing there soon wear it away.

**Soil**

- Spoil goes to a vent that needs shutting, or else to build scent, and otherwise onto the mound.
  It's never tipped into a shaft or a room, even one that's apart from the nest, or into the
  founders' nest with its roof off. The scent of open air comes from where it can be tipped, and
  goes once those places are all full.
- A worker with mud that smells no build scent, vent to shut or open air lets it fall where it
  stands, unless it's going to eat, shelter or fight. A fallen load, like a dead worker's, blocks
  nothing, and lies there until a builder takes it. It shows as a comma, unless anything else is in
  its cell.
- Builders also take loose mud from the mound, but never dig earth that isn't marked.
- A wall has to touch something solid, in a pit as anywhere. Nothing needs support once it's built.
- The queen's cells, her floor and the top two rows of sky can't be dug or built on.
- A termite whose foothold is carried off keeps its load as it falls.

**Air and water**

- All the air under a roof is indoors, down to the ground, and termites can walk anywhere in it.
- Two holes count as two openings only if there's soil or rock between them.
- A cell that soil is taken out of keeps its heat and moisture, and gets the air of an open cell
  beside it. The open sky counts as 0% stale, and a flooded cell counts only if there's no other.
- Rain falls down any shaft without a roof, and more runs in from each side that has no mud on top.
  A cell that's full of water blocks air, but termites and ants wade through it.

**Vents**

- Vent scent goes wherever build scent may, or on a wall. A vent is shut when its cell is wall, and
  wiping it leaves the cell alone. `d` replaces a shut vent and `b` an open one. The other way round
  they're refused, as is forage or alarm scent that would land on a vent.
- All vents call for the same thing, and the first of these four rules decides: open while the queen
  has no chain of open cells to the sky; open from when her air reaches 45% stale until it's down to
  30%; shut while it's under 16°C outside, or else while an ant has yet to turn for home; and
  otherwise open. Workers act on the call that the screen showed as the moment began.
- The queen's air counts toward that from before a vent was laid. In an older save that doesn't
  record whether it had reached 45%, it counts from when the save is loaded.
- A vent gives off scent only while it needs shutting or opening. The inspector shows that of a vent
  to open as faint, and view 5 shows all the ground that it could reach.
- Only masons fetch mud for a vent, but any worker that's holding mud may shut one. Its scent is
  stronger than dig, build or forage scent, so masons leave those jobs for it. Alarm, hunger and
  shelter come first.
- Neither a vent nor build scent draws anyone to a cell that has a garden in it, has young in it (an
  egg counts) or touches nothing solid. At any hour, such a vent's line names the first of those in
  place of its call or its holding back.
- A vent's line leaves out its heat, moisture and stale air when they wouldn't fit in 80 columns.
- No garden is planted and no egg is bedded in a vent or on top of one, and no loose mud is taken
  from under one.

**Life and death**

- A garden is lost if it floods or its floor is dug away.
- Grass doesn't grow in a drought. Each tree drops dead wood at the start of a season.
- A worker lives for 20 days, or about four without food. A larva dies after a day of not growing.
- The queen sickens after two days unfed, or in air that's 85% stale. Ants bite her only when there
  are no young to steal.
- Ants raid at dusk on a season's second and fourth days, unless the nest is sealed then. There are
  more each year. The first season has only a lone scout, each dusk from its third day.
- Without an alarm, only nurses fight, and only an ant that touches them.

**Swarms**

- A swarm is those who take off between one dusk and dawn. Its card comes when 20 or more have flown
  and none is in sight, and its later stragglers are in no card's count. If a night sees fewer than
  20 fly, they count toward the next swarm, and toward its 20.
- A flier keeps outdoors. It's lost to sight if it's roofed over, or is still there at the next
  dusk.
- A colony that falls before a swarm's card has come gets only the card for its fall.
- An older save with 20 or more flown gets no card until its next swarm, which is one that hasn't
  begun to leave.

**The screen**

- Time drops to its slowest speed when a raid or a swarm begins, and stops for a card.
- The cut-off warning comes before a lesson and all other advice, except on a fallen colony, ants,
  and a queen who's suffocating or under water. If a vent needs shutting and there's no loose mud,
  that's the first advice after a warning or a lesson.
- The advice on cold young suggests vent scent unless I have a vent that's shut or can be.
- When more than a third of the gardens are choked with mold, the advice says how many workers give
  weeding as their reason. Only if none does, it says that nobody is, and to wipe some scent.
- The card that says the colony isn't saved goes by itself if an autosave succeeds, and the game
  stays paused. `y` on it doesn't try to save again.
