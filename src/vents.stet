// Vents: cells that workers wall up and open again by themselves, as the air and the weather ask.
part of colony

// Why the vents call to be open or shut.
pub table Call | is_to_shut: Bool | why: Str {
  sealed       | false            | "the nest is sealed"
  stale        | false            | "the air is stale"
  cold         | true             | "it's cold"
  ants         | true             | "ants are raiding"
  warm         | false            | "it's warm enough"
}

// Why no wall can be built in an open vent, whatever it calls for.
pub table Obstacle | why: Str {
  garden           | "a garden is in it"
  young            | "young are in it"
  no_footing       | "it touches nothing solid"
}

// Why an open vent holds back from being shut.
pub table Hold | why: Str {
  last_way_out | "it's the last way out"
  termite      | "a termite is beyond it"
}

// The nest is aired from when the queen's air is this stale, until it's down to the second figure.
const stale_air = 45
const fresh_air = 30

// Vents shut when it's colder than this outside, in whole degrees.
const mild_weather = 16.0

// The top of the sky is always open, so this cell stands for all of it.
const open_sky: Spot = 0

pub fn Colony.is_vent(self, spot: Spot?) -> Bool { marks.is_marked(@marks, spot, :vent) }

fn Colony.is_shut_vent(self, spot: Spot) -> Bool { @ground[spot] is :wall and @is_vent(spot) }

fn Colony.needs_airing(self) -> Bool {
  stale = @climate.at(land.queen_spot).stale
  stale >= stale_air or (@was_airing and stale > fresh_air)
}

// What every vent calls for, as things stand.
pub fn Colony.vent_call(self) -> Call {
  claim result == call_by_the_rules(self)

  // Whatever the weather and the ants do, no vent calls to shut in a queen who needs air.
  claim if result.is_to_shut {
    reaches_sky(@ground) and @climate.at(land.queen_spot).stale < suffocating
  }

  if not ground.joined_to(land.queen_spot, @ground)[open_sky] { return :sealed }
  if @needs_airing() { return :stale }
  if @weather().celsius.round() < mild_weather { return :cold }
  if @ants.any(ant => not ant.is_leaving()) { :ants } else { :warm }
}

// Returns none if a wall in this cell would leave the queen her way to the sky, and to every
// termite that she's joined to. One that's standing in the cell is just waited for.
pub fn Colony.hold_at(self, vent: Spot) -> Hold? {
  spec walled = @ground.with_item_at(vent, :wall)
  claim (result == :last_way_out) == not reaches_sky(walled)
  claim (result is none) == (reaches_sky(walled) and @keeps_termites_joined(walled, vent))

  var shut = copy @ground
  shut[vent] = :wall
  after = ground.joined_to(land.queen_spot, shut)
  if not after[open_sky] { return :last_way_out }
  spots = @termites.map(termite => termite.spot) + @fliers
  if spots.all(spot => spot == vent or after[spot]) { return none }
  before = ground.joined_to(land.queen_spot, @ground)
  if spots.any(spot => spot != vent and before[spot] and not after[spot]) { :termite } else { none }
}

// Returns none for a vent that's already shut.
pub fn Colony.obstacle_at(self, vent: Spot) -> Obstacle? {
  // The player is told of an obstacle just when workers would find one.
  claim (result is not none) == (@ground[vent] is :air and not @can_take_wall(vent))

  if @ground[vent] is not :air { return none }
  if @gardens.has(vent) { return :garden }
  if @young.has(vent) { return :young }
  if ground.touches_solid(@ground, vent) { none } else { :no_footing }
}

fn Colony.can_shut(self, spot: Spot) -> Bool {
  @is_vent(spot) and @can_take_wall(spot) and @hold_at(spot) is none
}

// Each vent that needs work gives off a scent that says which.
pub fn Colony.vent_sources(self) -> List<Source> {
  vents = @marks.filter_map((spot, laid) => if laid.mark is :vent { spot } else { none })
  if vents.is_empty() { return [] }
  if @vent_call().is_to_shut {
    // A vent that there's a way round can't hold back, which saves a search for most of a long
    // trail.
    vents
      .filter(spot => @can_take_wall(spot))
      .filter(spot => ground.has_way_round(@ground, spot) or @hold_at(spot) is none)
      .map(spot => source(:vent_to_shut, spot))
  } else {
    vents.filter(spot => @is_shut_vent(spot)).map(spot => source(:vent_to_open, spot))
  }
}

fn Colony.open_vent(edit self, edit termite: Termite) -> Bool {
  claim if termite != old termite {
    is_done_within_reach(:opening_vent, termite.spot, old self, self)
  }

  vent = within_reach(termite.spot, spot => @is_shut_vent(spot)) else return false
  if @rng.chance(dig_chance) { @lift_mud(edit termite, vent) }
  true
}

// Others may have walked or built since the vent gave off its scent, so this asks again whether it
// holds back. A worker waits for it to be clear, as for any wall.
fn Colony.shut_vent(edit self, edit termite: Termite) -> Bool {
  claim if termite != old termite {
    is_done_within_reach(:shutting_vent, termite.spot, old self, self)
  }

  claim shuts_vents_safely(old self, @ground)

  vent = within_reach(termite.spot, spot => not @is_occupied(spot) and @can_shut(spot))
    else return is_next_to(termite.spot, spot => @can_shut(spot))
  @set_mud(edit termite, vent, :wall)
  true
}
