# Notes

## Open questions about the spec

- How near is "the scents nearby"? Here a scent spreads along tunnels and over the ground, and
  weakens with each step. A worker smells only the cell that it's in and the four beside it.
- Do heat and moisture count as air? Here they ride on the air, and also seep slowly through soil.
  Stale air never does.

## Rules that must always hold

1. Every bit of wall is soil that a worker dug and carried. Soil never appears or vanishes.
2. Air moves only through real openings. If I seal a room, nothing outside freshens or fouls it.
3. A worker chooses from its own needs and what it smells where it stands, and the reason that I'm
   shown is the true one.
4. Scent is my only tool. No key digs, builds, feeds or moves anything.
5. Nobody walks through soil, or has a wall built on top of them.
6. A saved colony carries on exactly where I left it, and a save that can't be read is left alone.
7. A colony that's well looked after can release a swarm in every landscape, and one that's ignored
   can't.
