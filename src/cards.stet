// The cards that stop time to tell the player something.
import io
import extra/term_ui as ui
import extra/tui
import ./colony { Colony }
import ./weather { Season }

pub type Card = help | new_season | swarmed(Size) | fallen | unsaved(io.Error)

pub type Answer = go_on | give_up

const help_lines = """
  arrows, h j k l  move the cursor, six cells at a time with Shift
  d b f a          lay dig, build, forage or alarm scent; x wipes
  v                lay vent scent, where workers will mind a vent
  D B F A V X      keep doing so as the cursor moves, until Esc
  i                follow the nearest termite; again for the next
  1 2 3 4 5        plain, heat, moisture, stale air, scents
  Space + - .      pause, faster, slower, one moment
  S                skip the first season's lessons
  q                save, and go to the title screen

  ж worker   Q queen   o egg    c larva   Y winged   X ant
  ♣ fungus   ∴ bare garden      Ψ grass   ▄ dead wood   □ open vent
  ░ earth    ▒ loose mud        ▓ wall    # rock        ■ shut vent

  A worker takes the color of its load: orange mud, green leaves,
  violet fungus or a blue egg. In views 2 to 4, arrows are draughts
  and digits are tens of degrees or percent.
  """

table forecast(season: Season) -> Str {
  :rains    => "Mild days and evening showers, and the grass grows again. It's a good time to dig, and a swarm can fly."
  :drought  => "Scorching afternoons and no rain. The grass won't grow back, so look for dead wood. Shallow gardens will dry out, and ants will raid at dusk."
  :cold     => "Bitter nights. A warm nest draws hard then, and a draught through the nursery will chill the young. Lay vent scent (v) in a second shaft, and workers will shut it against the cold and open it for air."
  :downpour => "Hours of heavy rain each day. It pours into any bare hole and pools at the lowest point, so rim your vents or dig a pit for it. A swarm can fly."
}

// Returns none until the player answers it.
pub fn show(card: Card, colony: Colony) -> Answer? {
  (title, body) = wording(card, colony)
  is_unsaved = card is :unsaved(_)
  keys = if is_unsaved {
    "Enter, Esc or q to stay   y to give up and exit"
  } else {
    "Enter to go on"
  }

  var answer: Answer? = none
  ui.dialog("card", title, width: :fixed(72), () => ui.column(gap: 1, padding: (1, 0), () => {
    ui.text(body)
    ui.label(keys, style: tui.Style { dim: true }, align: :right)
    for key in [tui.Key.enter, tui.Key.escape, tui.Key.char('q')] {
      if ui.is_pressed(key) { answer = :go_on }
    }

    if not is_unsaved and ui.is_pressed(:char('?')) { answer = :go_on }
    if is_unsaved and ui.is_pressed(:char('y')) { answer = :give_up }
  }))

  answer
}

fn wording(card: Card, colony: Colony) -> (Text, Text) {
  season = colony.calendar.season()
  history =
    "The colony has had {colony.born} termites in all, and lost {colony.stolen} young to ants."
  match card {
    :help => ("Keys", help_lines)
    :new_season =>
      ("{season.title}, year {colony.calendar.year()}", "{forecast(season)}\n\n{history}")
    :swarmed(count) => (
      "The swarm has flown!",
      "\\Y/   \\Y/  \\Y/     \\Y/\n\n{count} winged termites have risen into the dusk, to found mounds of their own. You did it without giving one order.\n\n{history} You can carry on, and raise another swarm.",
    )
    :fallen => {
      cause = if colony.queen.health == 0 { "The queen is dead" } else { "The last worker is dead" }
      ("The mound falls silent", "{cause}, and the scents fade from the tunnels.\n\n{history}")
    }
    :unsaved(failure) => (
      "The colony isn't saved",
      "{failure}\n\nYou can stay in the game, put that right, and press q to try again. If you give up, all play since the last save is lost.",
    )
  }
}
