// How a termite chooses what to do. It's given its own needs and one cell's scents, and this module
// can't see the map or the colony.
import bytes { Bytes }
import ./scent { Scent, Whiff }

pub table Load | title: Str {
  nothing      | "nothing"
  mud          | "mud"
  leaves       | "leaves"
  fungus       | "fungus"
  egg          | "an egg"
}

// The kind of work that a termite is keenest on.
pub type Bent = mason | forager | nurse

pub data Needs {
  bent: Bent,
  // A winged termite does no work.
  is_winged: Bool = false,
  load: Load = :nothing,
  // The ticks since it ate.
  hunger: Size = 0,
  // This rises in scorching or bitter air, and falls in mild air.
  exposure: Exposure = 0,
  // Its foothold was carried off, and it can do nothing until it lands.
  is_falling: Bool = false,
}

pub type Exposure = Int where 0 <= it <= unbearable
pub const unbearable = 60

// A termite looks for a meal at the first of these, and dies at the second.
pub const hungry = 600
pub const starved = 2000

// A reason is also the order that the termite's body follows, so the two can't disagree.
pub table Reason    | follows: Scent? | suits: Bent? | text: Str {
  wandering         | none            | none         | "Wandering: it smells no work that it can do."
  going_home        | :queen          | none         | "Going home: it has nothing to do, and the queen's scent is faint."
  sheltering        | :queen          | none         | "Sheltering by the queen: it got too hot or too cold."
  digging           | :dig            | :mason       | "Digging: it smells dig scent, and its jaws are free."
  fetching_mud      | :loose_mud      | :mason       | "Fetching loose mud: it smells build scent, and has none."
  building          | :build          | none         | "Building: it has mud, and smells build scent."
  tipping           | :open_air       | none         | "Hauling mud out: it smells open air, and no build scent."
  foraging          | :forage         | :forager     | "Foraging: it smells forage scent, and a garden with room."
  mulching          | :garden         | none         | "Taking leaves in: it smells a garden with room for them."
  discarding        | none            | none         | "Dropping its leaves: it smells no garden with room."
  weeding           | :mold           | :nurse       | "Weeding: it smells mold on the fungus."
  eating            | :fungus         | none         | "Going to eat: it's hungry, and smells ripe fungus."
  snacking          | none            | none         | "Eating what it carries: it's hungry itself."
  fetching_meal     | :fungus         | :nurse       | "Fetching fungus: it smells a mouth to feed."
  feeding_queen     | :hungry_queen   | none         | "Feeding the queen: it has fungus, and smells her hunger."
  feeding_young     | :hungry_young   | none         | "Feeding a larva: it has fungus, and smells hungry young."
  returning_meal    | :fungus         | none         | "Putting fungus back: it smells nobody to feed."
  fetching_egg      | :eggs           | :nurse       | "Fetching an egg: it smells eggs, and room in the nursery."
  bedding_egg       | :nursery        | none         | "Carrying an egg: it smells room in the nursery."
  returning_egg     | :queen          | none         | "Taking an egg back to the queen: it smells no room for it."
  rallying          | :alarm          | none         | "Rallying: it smells alarm scent."
  biting            | :ant            | none         | "Attacking: it smells an ant, and it's alarmed or a nurse."
  waiting           | none            | none         | "Waiting for the swarm: it has wings, and does no work."
  flying            | :wet_earth      | none         | "Leaving with the swarm: it has wings, and smells wet earth."
  stuck             | none            | none         | "Stuck with its load: it can't smell anywhere to put it."
  dropping_mud      | none            | none         | "Letting its mud fall: it smells no build scent, and no open air."
  falling           | none            | none         | "Falling: it has nothing to cling to."
  opening_vent      | :vent_to_open   | none         | "Opening a vent: it smells one that needs opening, and its jaws are free."
  fetching_vent_mud | :loose_mud      | :mason       | "Fetching loose mud: it's a mason, and smells a vent that needs shutting."
  shutting_vent     | :vent_to_shut   | none         | "Shutting a vent: it has mud, and smells one that needs shutting."
}

// A choice, with everything that it was made from.
pub type Thought {
  pub readonly needs: Needs,
  pub readonly whiff: Whiff,
  pub readonly reason: Reason,
}
  claim is_true(@reason, @needs, @whiff)

pub Thought is Bytes

// What each reason's text says, written out from those words and not from the code that chooses.
pub spec fn is_true(reason: Reason, needs: Needs, whiff: Whiff) -> Bool {
  load = needs.load
  can_work = not needs.is_winged and load is :nothing
  smells_mouth = whiff.has(:hungry_queen) or whiff.has(:hungry_young)
  smells_job = whiff.has(:dig)
    or whiff.has(:mold)
    or whiff.has(:vent_to_open)
    or (whiff.has(:build) and whiff.has(:loose_mud))
    or (needs.bent is :mason and whiff.has(:vent_to_shut) and whiff.has(:loose_mud))
    or (whiff.has(:forage) and whiff.has(:garden))
    or (whiff.has(:eggs) and whiff.has(:nursery))
    or (smells_mouth and whiff.has(:fungus))
  match reason {
    :wandering => can_work and not smells_job
    :going_home =>
      load is :nothing and not (can_work and smells_job) and 0 < whiff.of(:queen) < faint_queen
    :sheltering => needs.exposure > 0 and whiff.has(:queen)
    :digging => can_work and whiff.has(:dig)
    :fetching_mud => can_work and whiff.has(:build) and whiff.has(:loose_mud)
    :building => load is :mud and whiff.has(:build)
    :tipping => load is :mud and whiff.has(:open_air) and not whiff.has(:build)
    :dropping_mud => load is :mud and not whiff.has(:build) and not whiff.has(:open_air)
    :opening_vent => can_work and whiff.has(:vent_to_open)
    :fetching_vent_mud =>
      can_work and needs.bent is :mason and whiff.has(:vent_to_shut) and whiff.has(:loose_mud)
    :shutting_vent => load is :mud and whiff.has(:vent_to_shut)
    :foraging => can_work and whiff.has(:forage) and whiff.has(:garden)
    :mulching => load is :leaves and whiff.has(:garden)
    :discarding => load is :leaves and not whiff.has(:garden)
    :weeding => can_work and whiff.has(:mold)
    :eating => needs.hunger >= hungry and whiff.has(:fungus)
    :snacking => needs.hunger >= hungry and load is :fungus
    :fetching_meal => can_work and smells_mouth and whiff.has(:fungus)
    :feeding_queen => load is :fungus and whiff.has(:hungry_queen)
    :feeding_young => load is :fungus and whiff.has(:hungry_young)
    :returning_meal => load is :fungus and whiff.has(:fungus) and not smells_mouth
    :fetching_egg => can_work and whiff.has(:eggs) and whiff.has(:nursery)
    :bedding_egg => load is :egg and whiff.has(:nursery)
    :returning_egg => load is :egg and whiff.has(:queen) and not whiff.has(:nursery)
    :rallying => whiff.has(:alarm)
    :biting => whiff.has(:ant) and (whiff.has(:alarm) or needs.bent is :nurse)
    :falling => needs.is_falling
    :waiting => needs.is_winged
    :flying => needs.is_winged and whiff.has(:wet_earth)
    :stuck => match load {
      :nothing | :leaves => false
      // Nobody chooses this now, but an older save can hold it, and saves are tested against this.
      :mud => not whiff.has(:build) and not whiff.has(:open_air)
      :fungus => not smells_mouth and not whiff.has(:fungus)
      :egg => not whiff.has(:nursery) and not whiff.has(:queen)
    }
  }
}

// An idle termite goes home if the queen's scent is weaker than this.
pub const faint_queen = 225

// Without an alarm, only a nurse fights, and only an ant that smells this close.
const touching_ant = Scent.ant.strength - 1

// A termite leans toward the work that suits it, and toward finishing what it has begun.
const keenness = 70
const persistence = 45

// Picks the reason with the most pull. `before` is what it was doing a moment ago.
pub fn decide(needs: Needs, whiff: Whiff, before: Reason) -> Thought {
  claim result.needs == needs and result.whiff == whiff

  // A termite in mid-air can do nothing but fall, so it never gives any other reason.
  claim (result.reason is :falling) == needs.is_falling

  // No scent of the player's can keep a starving termite from food that it smells.
  claim if needs.hunger >= starved / 2
      and whiff.has(:fungus)
      and not whiff.has(:ant)
      and not (needs.is_winged or needs.is_falling) {
    result.reason is :eating | :snacking
  }

  // Mud never leaves a termite idle, wherever it is. With its jaws full, it couldn't dig a way out.
  claim if needs.load is :mud {
    result.reason is not :stuck | :wandering | :going_home | :waiting
  }

  // No other job keeps a worker with free jaws from a vent that it smells needs opening.
  claim if whiff.has(:vent_to_open) and needs.load is :nothing and not needs.is_winged {
    result.reason is :opening_vent | :falling | :rallying | :biting | :eating | :sheltering
  }

  // Those that a vent counts on are just those that would answer it.
  claim (result.reason is :opening_vent)
    == (whiff.has(:vent_to_open) and would_open_vent(needs, whiff, before))

  reason =
    Reason.all.max_by(option => pull(option, needs, whiff, before)) else panic("there are reasons")
  Thought { needs, whiff, reason }
}

// Whether a termite would go to open a vent, if it smelled one as well as all this. A vent's crew
// is picked from those that would, as src/crew.stet tells.
pub fn would_open_vent(needs: Needs, whiff: Whiff, before: Reason) -> Bool {
  not needs.is_winged
    and needs.load is :nothing
    and [Reason.falling, Reason.rallying, Reason.biting, Reason.eating, Reason.sheltering].all(
      reason => urge(reason, needs, whiff, before) is none
    )
}

// How pressing a reason is, from the most to the least. The choice goes by this order first.
type Rank =
  | fall
  | flight
  | fight
  | alarm
  | snack
  | hunger
  | shelter
  | vent_to_open
  | vent_to_shut
  | delivery
  | disposal
  | last_resort
  | job
  | stuck
  | homing
  | idle

// Of two urges with one rank, the stronger wins.
data Urge { rank: Rank, strength: Int }

// One rank is worth more than any scent and leaning can add up to.
const rank_step = 256 + keenness + persistence

// This is 0 if the reason doesn't apply. One of wandering and waiting always does.
fn pull(reason: Reason, needs: Needs, whiff: Whiff, before: Reason) -> Int {
  Urge { rank, strength } = urge(reason, needs, whiff, before) else return 0
  var total = (Rank.all.size - Int(rank)) * rank_step + strength
  if reason.suits == needs.bent { total += keenness }
  if reason.suits is not none and reason == before { total += persistence }
  total
}

// Returns none if the reason doesn't apply. The arms are in order of rank.
fn urge(reason: Reason, needs: Needs, whiff: Whiff, before: Reason) -> Urge? {
  if reason.follows is some(scent) and not whiff.has(scent) { return none }
  is_worker = not needs.is_winged
  is_free = is_worker and needs.load is :nothing
  match reason {
    // Nothing can be done in mid-air, and nothing else keeps a winged termite from its swarm.
    :falling => given(needs.is_falling, :fall)
    :flying => given(needs.is_winged, :flight)

    // Defense comes before a worker's own body, but one that's halfway to starving doesn't rally.
    :biting => {
      is_cornered = needs.bent is :nurse and whiff.of(:ant) >= touching_ant
      given(is_worker and (whiff.has(:alarm) or is_cornered), :fight)
    }
    :rallying => given(is_worker and needs.hunger < starved / 2, :alarm)

    // Its body comes before any work.
    :snacking => given(needs.hunger >= hungry and needs.load is :fungus, :snack)
    :eating => given(needs.hunger >= hungry, :hunger)
    :sheltering =>
      given(needs.exposure >= if before is :sheltering { 1 } else { unbearable }, :shelter)

    // A vent comes before other work, however faint its scent.
    :opening_vent => given(is_free, :vent_to_open)
    :shutting_vent => given(needs.load is :mud, :vent_to_shut)

    // A load goes where it's wanted, or else is got rid of.
    :building => given(needs.load is :mud, :delivery)
    :mulching => given(needs.load is :leaves, :delivery)
    :bedding_egg => given(needs.load is :egg, :delivery)
    :feeding_queen => given(needs.load is :fungus, :delivery, whiff.of(:hungry_queen))
    :feeding_young => given(needs.load is :fungus, :delivery, whiff.of(:hungry_young))
    :tipping => given(needs.load is :mud, :disposal)
    :discarding => given(needs.load is :leaves, :disposal)
    :returning_egg => given(needs.load is :egg, :disposal)
    :returning_meal => given(needs.load is :fungus, :disposal)
    :dropping_mud => given(needs.load is :mud, :last_resort)

    // A job pulls as hard as the scent that asks for it.
    :digging => given(is_free, :job, whiff.of(:dig))
    :fetching_mud => given(is_free and whiff.has(:build), :job, whiff.of(:build))
    :fetching_vent_mud => given(
      is_free and needs.bent is :mason and whiff.has(:vent_to_shut),
      :job,
      whiff.of(:vent_to_shut),
    )
    :foraging => given(is_free and whiff.has(:garden), :job, whiff.of(:forage))
    :weeding => given(is_free, :job, whiff.of(:mold))
    :fetching_egg => given(is_free and whiff.has(:nursery), :job, whiff.of(:eggs))
    :fetching_meal => {
      hungriest = max(whiff.of(:hungry_queen), whiff.of(:hungry_young))
      given(is_free and hungriest > 0, :job, hungriest)
    }

    // These are what's left when there's nothing to do.
    :stuck => given(needs.load is not :nothing, :stuck)
    :going_home => given(whiff.of(:queen) < faint_queen, :homing)
    :wandering => given(is_worker, :idle)
    :waiting => given(needs.is_winged, :idle)
  }
}

fn given(applies: Bool, rank: Rank, strength: Int = 0) -> Urge? {
  if applies { Urge { rank, strength } } else { none }
}
