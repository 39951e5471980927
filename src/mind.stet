// How a termite chooses what to do. It's given its own needs and one cell's scents, and this module
// can't see the map or the colony.
import bytes { Bytes }
import ./scent { Scent, Whiff }

pub table Load | title: Str {
  nothing      | "nothing"
  mud          | "mud"
  leaves       | "leaves"
  fungus       | "fungus"
  egg          | "an egg"
}

// The kind of work that a termite is keenest on.
pub type Bent = mason | forager | nurse

pub data Needs {
  bent: Bent,
  // A winged termite does no work.
  is_winged: Bool = false,
  load: Load = :nothing,
  // The ticks since it ate.
  hunger: Size = 0,
  // This rises in scorching or bitter air, and falls in mild air.
  exposure: Exposure = 0,
}

pub type Exposure = Int where 0 <= it <= unbearable
pub const unbearable = 60

// A termite looks for a meal at the first of these, and dies at the second.
pub const hungry = 600
pub const starved = 2000

// A reason is also the order that the termite's body follows, so the two can't disagree.
pub table Reason | follows: Scent? | suits: Bent? | text: Str {
  wandering      | none            | none         | "Wandering: it smells no work that it can do."
  going_home     | :queen          | none         | "Going home: it smells no work, and the queen's scent is faint."
  sheltering     | :queen          | none         | "Sheltering by the queen: it got too hot or too cold."
  digging        | :dig            | :mason       | "Digging: it smells dig scent, and its jaws are free."
  fetching_mud   | :loose_mud      | :mason       | "Fetching loose mud: it smells build scent, and has none."
  building       | :build          | none         | "Building: it has mud, and smells build scent."
  tipping        | :open_air       | none         | "Hauling mud out: it smells open air, and no build scent."
  foraging       | :forage         | :forager     | "Foraging: it smells forage scent, and a garden with room."
  mulching       | :garden         | none         | "Taking leaves in: it smells a garden with room for them."
  discarding     | none            | none         | "Dropping its leaves: it smells no garden with room."
  weeding        | :mold           | :nurse       | "Weeding: it smells mold on the fungus."
  eating         | :fungus         | none         | "Going to eat: it's hungry, and smells ripe fungus."
  snacking       | none            | none         | "Eating what it carries: it's hungry itself."
  fetching_meal  | :fungus         | :nurse       | "Fetching fungus: it smells a mouth to feed."
  feeding_queen  | :hungry_queen   | none         | "Feeding the queen: it has fungus, and smells her hunger."
  feeding_young  | :hungry_young   | none         | "Feeding a larva: it has fungus, and smells hungry young."
  returning_meal | :fungus         | none         | "Putting fungus back: it smells nobody to feed."
  fetching_egg   | :eggs           | :nurse       | "Fetching an egg: it smells eggs, and room in the nursery."
  bedding_egg    | :nursery        | none         | "Carrying an egg: it smells room in the nursery."
  returning_egg  | :queen          | none         | "Taking an egg back to the queen: it smells no room for it."
  rallying       | :alarm          | none         | "Rallying: it smells alarm scent."
  biting         | :ant            | none         | "Attacking: it smells an ant, and it's alarmed or a nurse."
  waiting        | none            | none         | "Waiting for the swarm: it has wings, and does no work."
  flying         | :wet_earth      | none         | "Leaving with the swarm: it has wings, and smells wet earth."
  stuck          | none            | none         | "Stuck with its load: it can't smell anywhere to put it."
}

// A choice, with everything that it was made from.
pub type Thought {
  pub readonly needs: Needs,
  pub readonly whiff: Whiff,
  pub readonly reason: Reason,
}

pub Thought is Bytes

// An idle termite goes home if the queen's scent is weaker than this.
pub const faint_queen = 225

// Without an alarm, only a nurse fights, and only an ant that smells this close.
const touching_ant = Scent.ant.strength - 1

// A termite leans toward the work that suits it, and toward finishing what it has begun.
const keenness = 70
const persistence = 45

// Picks the reason with the most pull. `before` is what it was doing a moment ago.
pub fn decide(needs: Needs, whiff: Whiff, before: Reason) -> Thought {
  var best = Reason.wandering, most = 0
  for reason in Reason.all {
    var pull = urge(reason, needs, whiff, before) else continue
    if reason.suits == needs.bent { pull += keenness }
    if reason.suits is not none and reason == before { pull += persistence }
    if pull > most { (best, most) = (reason, pull) }
  }

  Thought { needs, whiff, reason: best }
}

// Returns none if the reason doesn't apply. A job pulls as hard as its scent, which is at most 255.
// Delivering a load comes before any job, and the termite's own body comes before that.
// An alarm comes first of all, unless the termite is halfway to starving.
fn urge(reason: Reason, needs: Needs, whiff: Whiff, before: Reason) -> Int? {
  if reason.follows is some(scent) and not whiff.has(scent) { return none }
  is_worker = not needs.is_winged
  is_free = is_worker and needs.load is :nothing
  match reason {
    :wandering => given(is_worker, 1)
    :waiting => given(needs.is_winged, 1)
    :flying => given(needs.is_winged, 1500)
    :going_home => given(whiff.of(:queen) < faint_queen, 2)
    :stuck => given(needs.load is not :nothing, 3)
    :digging => given(is_free, job(whiff, :dig))
    :fetching_mud => given(is_free and whiff.has(:build), job(whiff, :build))
    :tipping => given(needs.load is :mud, 500)
    :building => given(needs.load is :mud, 600)
    :foraging => given(is_free and whiff.has(:garden), job(whiff, :forage))
    :mulching => given(needs.load is :leaves, 600)
    :discarding => given(needs.load is :leaves, 500)
    :weeding => given(is_free, job(whiff, :mold))
    :fetching_meal => {
      loudest: Scent = if whiff.of(:hungry_queen) > whiff.of(:hungry_young) {
        :hungry_queen
      } else {
        :hungry_young
      }

      given(is_free and whiff.has(loudest), job(whiff, loudest))
    }
    :feeding_young => given(needs.load is :fungus, 600 + whiff.of(:hungry_young))
    :feeding_queen => given(needs.load is :fungus, 600 + whiff.of(:hungry_queen))
    :returning_meal => given(needs.load is :fungus, 500)
    :fetching_egg => given(is_free and whiff.has(:nursery), job(whiff, :eggs))
    :bedding_egg => given(needs.load is :egg, 600)
    :returning_egg => given(needs.load is :egg, 500)
    :rallying => given(is_worker and needs.hunger < starved / 2, 1300)
    :biting => {
      is_cornered = needs.bent is :nurse and whiff.of(:ant) >= touching_ant
      given(is_worker and (whiff.has(:alarm) or is_cornered), 1400)
    }
    :eating => given(needs.hunger >= hungry, 1100)
    :snacking => given(needs.hunger >= hungry and needs.load is :fungus, 1200)
    :sheltering => given(needs.exposure >= if before is :sheltering { 1 } else { unbearable }, 1000)
  }
}

fn given(applies: Bool, pull: Int) -> Int? {
  if applies { pull } else { none }
}

// Even the faintest job pulls harder than idling.
fn job(whiff: Whiff, scent: Scent) -> Int { 10 + whiff.of(scent) }
