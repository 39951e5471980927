// Shows what one termite is doing, and why. It's all read from the thought that the termite acted
// on.
import extra/term_ui as ui
import extra/tui
import ./colony { Termite }
import ./mind { Thought }
import ./scent { Scent }

pub fn show(termite: Termite) {
  ui.column(height: :fixed(4), padding: (1, 0), () => {
    if termite.thought is some(thought) {
      ui.label(thought.reason.text, style: tui.Style { color: :yellow, bold: true })
      ui.label("Termite {termite.id}, {describe_needs(thought.needs)}")
      ui.styled_text(smelled(thought))
    } else {
      ui.label("Termite {termite.id} hasn't chosen anything yet. Press . to let a moment pass.")
    }
  })
}

fn describe_needs(needs: mind.Needs) -> Text {
  hunger = needs.hunger * 100 / mind.hungry
  exposure = needs.exposure * 100 / mind.unbearable
  role = if needs.is_winged { "winged" } else { "a {needs.bent.name} holding {needs.load.title}" }
  "{role}. Hunger {hunger}%, exposure {exposure}%."
}

// The scent that it's following comes first.
fn smelled(thought: Thought) -> List<tui.Run> {
  var runs: List<tui.Run> = [tui.Run { text: "Smells:" }]
  present = Scent.all.filter(scent => thought.whiff.has(scent))
  for scent in present.sorted_by(scent => scent != thought.reason.follows) {
    style = if scent == thought.reason.follows {
      tui.Style { color: :yellow }
    } else {
      tui.Style { dim: true }
    }

    runs.push(tui.Run { text: " {scent.title.replace(" ", "-")}:{thought.whiff.of(scent)}", style })
  }

  if present.is_empty() { runs.push(tui.Run { text: " nothing" }) }
  runs
}
