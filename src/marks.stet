// The scents that the player lays.
import ./grid { Spot, beside, column }
import ./ground { Ground, Places }
import ./land
import ./scent { Scent }
import ./weather { hour_ticks }

// A mark that has no hours never fades.
pub table Mark | key: Char | trail_key: Char | hours: Int? | scents: [Scent] {
  dig          | 'd'       | 'D'             | 96          | [:dig]
  build        | 'b'       | 'B'             | 96          | [:build]
  forage       | 'f'       | 'F'             | 48          | [:forage]
  alarm        | 'a'       | 'A'             | 6           | [:alarm]
  vent         | 'v'       | 'V'             | none        | [:vent_to_open, :vent_to_shut]
}

pub data Laid { mark: Mark, ticks_left: Int }
pub type Marks = Map<Spot, Laid>

pub table Refusal   | message: Str {
  nothing_to_dig    | "Dig scent goes on earth or mud."
  too_hard          | "Termites can't dig through rock."
  not_open          | "That scent needs an open space."
  royal             | "Nobody will disturb the queen, or the floor under her."
  too_high          | "The wind is too strong to build any higher."
  no_place_for_vent | "Vent scent goes in an open space, or on a wall."
  on_vent           | "That would land on a vent. Wipe it first (x)."
}

// No scent ever asks for a cell to be filled that has to stay open, or for the queen's floor.
pub spec fn may_lie_on(mark: Mark, spot: Spot) -> Bool {
  match mark {
    :build | :vent => not land.is_kept_open(spot)
    :dig => not land.is_under_throne(spot)
    :forage | :alarm => true
  }
}

pub fn fresh(mark: Mark) -> Laid { Laid { mark, ticks_left: (mark.hours else 0) * hour_ticks } }

// Returns where a scent that's aimed at this cell ends up. Forage scent settles on the ground in
// its column, and alarm scent falls until it meets somewhere that a termite can stand.
pub fn target(mark: Mark, aim: Spot, soil: Ground, places: Places) -> Spot fails Refusal {
  claim if succeeds { may_lie_on(mark, result) }

  match mark {
    :dig => {
      if soil[aim] is :rock { fail Refusal.too_hard }
      if not soil[aim].is_soil { fail Refusal.nothing_to_dig }
      if beside(aim, :up) is some(above) and land.is_throne(above) { fail Refusal.royal }
      aim
    }
    :build | :vent => {
      if mark is :build and soil[aim] is not :air { fail Refusal.not_open }
      if soil[aim] is not :air | :wall { fail Refusal.no_place_for_vent }
      if land.is_throne(aim) { fail Refusal.royal }
      if grid.row(aim) < land.highest_row { fail Refusal.too_high }
      aim
    }
    :forage => ground.landing(soil, column(aim))
    :alarm => {
      if soil[aim] is not :air { fail Refusal.not_open }
      var spot = aim
      while places[spot] is :sky and beside(spot, :down) is some(below) { spot = below }
      spot
    }
  }
}

pub fn is_marked(marks: Marks, spot: Spot?, mark: Mark) -> Bool {
  spot is some(at) and marks.get(at) is some(laid) and laid.mark == mark
}

// Dig and build scent may have gone, but only the player lays any.
pub spec fn has_no_new_orders(before: Marks, after: Marks) -> Bool {
  every spot, laid in after {
    laid.mark is :forage | :alarm or is_marked(before, spot, laid.mark)
  }
}

pub spec fn keeps_vents(before: Marks, after: Marks) -> Bool {
  every spot, laid in before {
    if laid.mark is :vent { is_marked(after, spot, :vent) }
  }
}

pub fn fade(edit marks: Marks) {
  claim has_no_new_orders(old marks, marks) and keeps_vents(old marks, marks)

  for _, edit laid in marks {
    if laid.mark.hours is not none { laid.ticks_left -= 1 }
  }

  marks.retain((_, laid) => laid.mark.hours is none or laid.ticks_left > 0)
}
