// mound
//
// Scents of the Termite Mound: a game in which you guide a colony by scent alone.
import cli
import io
import screen_io { ScreenIo }
import settings
import system
import terminal
import extra/term_ui as ui
import extra/tui
import ./app { App }
import ./land { Land }
import ./menu { Menu }
import ./saves { Game }
import ./view

// No save is written before they've been loaded, or once one has failed to load.
claim before saves.save(_, _) { load_games returned _ and saves.load never failed }
claim never uses files except [files.read, io.make_folders, io.lock, saves.save]

// Guide a termite colony by scent alone. Press ? in the game for its keys.
data Options {
  saves: cli.File?,  // keep saved games in this folder
  seed: u32?,        // grow each new landscape from this number
}

Options is cli.Cli { saves as "--saves FOLDER" }

// How long the program has to finish after a signal such as SIGTERM.
const time_to_stop = 5s

const save_period = 20s

type Failure { message: LogLine }

// `games` has the saved game of each landscape, if there is one.
type Sitting { folder: Path, seed: u32?, games: List<Game?> }

fn load_games(folder: Path) -> List<Game?> {
  var games = List<Game?>()
  for place in Land.all {
    games.push(saves.load(folder, place) catch e {
      fail Failure {
        message: match e {
          saves.Unreadable(_) => "the file {place.name}.save in {folder.display()} is damaged, or from a newer version. Move it away to start afresh."
          io.Error(reason) => "can't read a saved game: {reason}"
        },
      }
    })
  }

  games
}

fn screen_options() -> ui.Options { ui.Options { uses_mouse: false, uses_alt: false } }

// Goes between the title screen and a game, until the player quits or is interrupted.
fn play(edit sitting: Sitting) -> ui.Ending {
  var selected: Size = 0
  loop {
    var title = Menu {
      saved: sitting.games.map(game => game.map(found => menu.summary(found.colony))),
      selected,
    }

    ending = ui.run(
      edit title,
      screen_options(),
      (edit draft, edit provider) => with ui.View = edit provider { menu.show(edit draft) },
    )
    choice = title.choice else return ending
    selected = title.selected
    var app = App.resume(
      if not choice.is_new and sitting.games[selected] is some(game) {
        game
      } else {
        new_game(choice.land, sitting.seed)
      }
    )
    folder = sitting.folder
    played = ui.run(
      edit app,
      screen_options(),
      (edit draft, edit provider) => with ui.View = edit provider {
        show_and_save(folder, edit draft)
      },
    )
    if played is :interrupted {
      as_cleanup(() => saves.save(folder, app.game()))
      return played
    }

    // The game ends unsaved only if the player has given up.
    if app.save_failure is some(failure) { fail failure }
    sitting.games[selected] = app.game()
  }
}

fn new_game(place: Land, seed: u32?) -> Game {
  Game.new(place, seed else u32(Random.below(1 << 32)))
}

// Saves now and then, and when the player asks to leave. The game goes on after a failure.
fn show_and_save(folder: Path, edit app: App) {
  // The game's screen closes only once the game has been saved just as it stands, or after a y.
  claim not ui.quit called
    or ui.is_pressed(tui.Key.char('y')) returned true
    or any saves.save(_, game) returned _ { identical(game, app.game()) }

  view.show(edit app)
  if ui.every("save", save_period) or app.is_leaving {
    saves.save(folder, app.game()) catch e { return app.note_unsaved(e) }
    if app.is_leaving { ui.quit() }
    app.note_saved()
  }
}

fn run(options: Options) -> ui.Ending {
  folder = options.saves?.path() else saves.default_folder()
  io.make_folders(folder)

  // Two games in one folder would overwrite each other's colonies.
  _lock = io.lock("{folder}/", wait: 100ms) catch io.Error { reason: :busy, .. } {
    fail Failure { message: "another game is using the saves in {folder.display()}" }
  }

  var sitting = Sitting { folder, seed: options.seed, games: load_games(folder) }
  (ending, received) =
    terminal.full_screen(time_to_stop, screen => with ScreenIo = screen.io() { play(edit sitting) })

  // If a signal stopped the program, it exits by that signal once main has returned.
  if received is some(signal) { Signals.exit_with_signal(signal) }
  ending
}

fn main() -> u8 {
  options = cli.read<Options>("mound") catch e { return cli.report(e) }
  ending = run(options) catch e {
    return match e {
      Failure(failure) => io.report(1, "mound: {failure.message}")
      io.Error(reason) => io.report(1, "mound: can't save: {reason}")
      settings.Invalid(reason) => io.report(1, "mound: {reason}")
      terminal.NoTerminal(reason) => io.report(1, "mound: can't use the terminal: {reason}")
      system.FsError(reason) => io.report(1, "mound: can't use the terminal: {reason}")
    }
  }

  match ending {
    :quit => 0
    :interrupted => 130  // as a shell reports Ctrl-C
  }
}
