fn smelling(scents: [(Scent, u8)]) -> Whiff {
  var whiff = Whiff {}
  for (scent, strength) in scents { whiff.strengths[Int(scent)] = strength }
  whiff
}

fn choice(needs: Needs, scents: [(Scent, u8)], before: Reason = :wandering) -> Reason {
  decide(needs, smelling(scents), before).reason
}

const mason = Needs { bent: :mason }

test "with no work, a termite stays near the queen" {
  expect choice(mason, [(:queen, 240)]) == :wandering
  expect choice(mason, [(:queen, 100)]) == :going_home
}

test "the stronger scent wins, unless it has begun the other job" {
  scents: List<(Scent, u8)> = [(:dig, 100), (:build, 120), (:loose_mud, 200)]
  expect choice(mason, scents) == :fetching_mud
  expect choice(mason, scents, before: :digging) == :digging
}

test "build scent does nothing without mud" { expect choice(mason, [(:build, 150)]) == :wandering }

test "mud goes to build scent if there's any, or else outside, or else on the floor" {
  hauler = Needs { ..mason, load: :mud }
  expect choice(hauler, [(:open_air, 250), (:build, 1), (:dig, 150)]) == :building
  expect choice(hauler, [(:open_air, 250), (:dig, 150)]) == :tipping
  expect choice(hauler, [(:dig, 150)]) == :dropping_mud
  expect choice(hauler, [(:open_air, 1), (:queen, 1)], before: :dropping_mud) == :tipping
}

test "a worker keeps hold of its mud while it has something more urgent to do" {
  hauler = Needs { ..mason, load: :mud }
  expect choice(Needs { ..hauler, hunger: hungry }, [(:fungus, 1)]) == :eating
  expect choice(Needs { ..hauler, exposure: unbearable }, [(:queen, 1)]) == :sheltering
  expect choice(hauler, [(:alarm, 1)]) == :rallying
  expect choice(Needs { ..hauler, is_falling: true }, []) == :falling
}

test "a scorched termite shelters until it has fully recovered" {
  scents: List<(Scent, u8)> = [(:dig, 150), (:queen, 200)]
  expect choice(Needs { ..mason, exposure: unbearable }, scents) == :sheltering
  expect choice(Needs { ..mason, exposure: 1 }, scents, before: :sheltering) == :sheltering
  expect choice(Needs { ..mason, exposure: 1 }, scents) == :digging
}

test "hunger comes before work, but only if it smells food" {
  peckish = Needs { ..mason, hunger: hungry }
  expect choice(peckish, [(:dig, 150), (:fungus, 1)]) == :eating
  expect choice(peckish, [(:dig, 150)]) == :digging
}

test "a nurse answers the queen where a mason would dig" {
  scents: List<(Scent, u8)> = [(:dig, 140), (:hungry_queen, 120), (:fungus, 200)]
  expect choice(Needs { bent: :nurse }, scents) == :fetching_meal
    and choice(mason, scents) == :digging
}

test "any worker with free jaws opens a vent" {
  worker = Needs { bent: each(Bent.all) }
  expect choice(worker, [(:vent_to_open, 1)]) == :opening_vent
  expect choice(Needs { ..worker, load: :leaves }, [(:vent_to_open, 150)]) == :discarding
  expect choice(Needs { ..worker, is_winged: true }, [(:vent_to_open, 150)]) == :waiting
}

test "the faintest vent to open comes before the strongest job, even one that's begun" {
  jobs = Scent.all.filter(scent => scent is not :alarm | :ant).map(scent => (scent, u8(255)))
  expect choice(Needs { bent: each(Bent.all) }, jobs + [(:vent_to_open, 1)], each(Reason.all))
    == :opening_vent
}

test "it can be told beforehand whether a termite would open a vent" (
  needs: Needs,
  scents: List<(Scent, u8)>,
  before: Reason,
) {
  expect would_open_vent(needs, smelling(scents), before)
    == (choice(needs, scents + [(:vent_to_open, 1)], before) is :opening_vent)
}

test "only a mason fetches mud for a vent, but anyone who has some shuts it" {
  bent = each(Bent.all)
  scents: List<(Scent, u8)> = [(:vent_to_shut, 150), (:loose_mud, 200), (:open_air, 250)]
  expect choice(Needs { bent }, scents)
    == if bent is :mason { :fetching_vent_mud } else { :wandering }
  expect choice(Needs { bent, load: :mud }, scents) == :shutting_vent
}

test "mud goes to a vent before build scent" {
  expect choice(Needs { ..mason, load: :mud }, [(:vent_to_shut, 1), (:build, 150)])
    == :shutting_vent
}

test "a mason that's foraging far from home comes back to shut a vent" {
  afar = Scent.vent_to_shut.strength - 80
  scents: List<(Scent, u8)> = [
    (:forage, 170),
    (:garden, 170),
    (:loose_mud, 200),
    (:vent_to_shut, afar),
  ]
  expect choice(mason, scents, before: :foraging) == :fetching_vent_mud
}

test "alarm, hunger and shelter come before a vent" {
  worker = Needs { ..mason, load: each(Load.nothing, Load.mud) }
  scents: List<(Scent, u8)> = [(:vent_to_open, 255), (:vent_to_shut, 255), (:loose_mud, 255)]
  expect choice(worker, scents + [(:alarm, 1)]) == :rallying
  expect choice(Needs { ..worker, hunger: hungry }, scents + [(:fungus, 1)]) == :eating
  expect choice(Needs { ..worker, exposure: unbearable }, scents + [(:queen, 1)]) == :sheltering
}
