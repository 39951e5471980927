// What the player is doing: where the cursor is, and what part of the map is in view.
import io
import ./cards { Card }
import ./colony { Colony, Tally, Termite }
import ./grid { Side, Spot, beside, column, height, row, spot_at, width }
import ./land
import ./lessons { Lesson }
import ./marks { Mark }
import ./overlay { Overlay }
import ./saves { Game }

// The ticks that pass in each beat.
const speeds = [1, 2, 4, 8, 16]

pub type SpeedSetting = Int where 0 <= it < speeds.size

// What a key does at the cursor.
pub type Tool = lay(Mark) | wipe

pub data App {
  colony: Colony,
  // The gentle first season lasts for as long as there's a lesson.
  lesson: Lesson? = none,
  has_inspected: Bool = false,
  cursor: Spot = spot_at(land.shaft_x, land.ground_y + 2),
  // The map's column and row at the top left of the screen. It's none until the first frame.
  corner: (Int, Int)? = none,
  // The tool that's used on each cell that the cursor moves to.
  trail: Tool? = none,
  // The id of the termite that the cursor is following.
  inspected: Int? = none,
  // Why the last key did nothing.
  notice: Text = "",
  // Why the latest save failed, if it did.
  save_failure: io.Error? = none,
  // The player has pressed q, and the save hasn't been tried yet.
  is_leaving: Bool = false,
  card: Card? = none,
  overlay: Overlay = :plain,
  speed: SpeedSetting = 0,
  is_paused: Bool = false,
}

// A game begins paused, so that the player can look around.
pub fn App.resume(game: Game) -> App {
  App { colony: game.colony, lesson: game.lesson, is_paused: true }
}

pub fn App.game(self) -> Game { Game { colony: @colony, lesson: @lesson } }

// A card that says the colony isn't saved goes as soon as it is.
pub fn App.note_saved(edit self) {
  (@save_failure, @is_leaving) = (none, false)
  if @card is some(:unsaved(_)) { @card = none }
}

// A player who was leaving is kept in the game, and told why.
pub fn App.note_unsaved(edit self, failure: io.Error) {
  if @is_leaving or @card is some(:unsaved(_)) { (@card, @is_paused) = (:unsaved(failure), true) }
  (@save_failure, @is_leaving) = (failure, false)
}

pub fn App.check_lesson(edit self) {
  if @lesson is some(lesson)
      and lesson.is_learned(@colony, @overlay, @has_inspected and @inspected is none) {
    @lesson = lesson.next()
  }
}

pub fn App.ticks_per_beat(self) -> Int { speeds[@speed] }

// Either key also ends a pause.
pub fn App.change_speed(edit self, by: Int) {
  @speed = SpeedSetting.of(@speed + by) else @speed
  @is_paused = false
}

// The things that the player shouldn't miss when they change.
data Situation { is_swarming: Bool, seasons_past: u32, tally: Tally, has_fallen: Bool }

fn situation(colony: Colony) -> Situation {
  Situation {
    is_swarming: colony.is_swarming,
    seasons_past: colony.calendar.seasons_past,
    tally: colony.tally(),
    has_fallen: colony.has_fallen(),
  }
}

fn card_for(before: Situation, after: Situation) -> Card? {
  if after.has_fallen and not before.has_fallen { return :fallen }
  if before.tally is :counting(_) and after.tally is :complete(count) { return :swarmed(count) }
  if after.seasons_past != before.seasons_past { :new_season } else { none }
}

pub fn App.advance(edit self, ticks: Int) {
  for _ in 0..ticks {
    before = situation(@colony)
    @colony.tick(holds_season: @lesson is not none)
    after = situation(@colony)
    @card = card_for(before, after)

    // A raid or a swarm would be over in a blink at full speed.
    is_sudden =
      @colony.ants.any(ant => ant.has_just_come()) or (after.is_swarming and not before.is_swarming)
    if is_sudden { @speed = 0 }
    if is_sudden or @card is not none { break }
  }

  @follow_inspected()
}

fn App.follow_inspected(edit self) {
  if @inspected is none { return }
  if @inspected_termite() is some(termite) {
    @cursor = termite.spot
  } else {
    (@inspected, @notice) = (none, "That termite is gone.")
  }
}

pub fn App.inspected_termite(self) -> Termite? {
  @colony.termites.first_where(termite => termite.id == @inspected)
}

// Follows the termite that's nearest to the cursor, or the next one if it's following one already.
pub fn App.inspect(edit self) {
  chosen = if @inspected is some(id) {
    @colony.termites.first_where(termite => termite.id > id) else @colony.termites.first()
  } else {
    @colony.termites.min_by(termite => grid.distance(termite.spot, @cursor))
  }

  termite = chosen else return
  @has_inspected = true
  (@inspected, @cursor, @trail) = (termite.id, termite.spot, none)
}

// The cursor stops at the edge of the map.
pub fn App.move_cursor(edit self, side: Side, steps: Int) {
  @notice.clear()
  @inspected = none
  for _ in 0..steps {
    @cursor = beside(@cursor, side) else return
    if @trail is some(tool) { @apply(tool) }
  }
}

fn App.apply(edit self, tool: Tool) {
  @notice.clear()
  match tool {
    :lay(mark) => @colony.lay(mark, @cursor) catch refusal { @notice = refusal.message }
    :wipe => @colony.wipe(@cursor)
  }
}

// Uses a tool once. If it's being trailed, this just ends the trail.
pub fn App.dab(edit self, tool: Tool) {
  if @trail.take() != tool { @apply(tool) }
}

pub fn App.toggle_trail(edit self, tool: Tool) {
  if @trail.take() == tool { return }
  @trail = tool
  @apply(tool)
}

// Scrolls as little as it can to keep the cursor in a view of this size, and returns the corner.
pub fn App.scroll(edit self, columns: Size, rows: Size) -> (Int, Int) {
  (x, y) = (column(@cursor), row(@cursor))
  (left, top) = @corner else (x - columns / 2, y - rows / 2)
  corner = (scrolled(left, x, columns, width), scrolled(top, y, rows, height))
  @corner = corner
  corner
}

// A map that's smaller than the view is centered in it.
fn scrolled(start: Int, cursor: Int, visible: Size, total: Size) -> Int {
  claim if 0 <= cursor < total and visible > 0 { result <= cursor < result + visible }

  if visible >= total { return (total - visible) / 2 }
  margin = visible / 6
  wanted = min(max(start, cursor + margin + 1 - visible), cursor - margin)
  wanted.clamp(0, total - visible)
}
