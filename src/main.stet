// sparkline FILE [COLUMN...]
//
// A live chart in sentences, for screen reader users.
import cli
import io
import screen_io { ScreenIo }
import system
import terminal
import zone
import extra/term_ui as ui
import ./app { App }
import ./follower { Follower }
import ./sheet { Choices }
import ./view

// Follows the columns of numbers in a growing FILE, and says when their story changes.
data Options {
  file: cli.File,
  columns: List<Text>,       // the names or numbers of the columns to follow, if not all of them
  time: Text?,               // the column that holds the time, if it isn't found by itself
  by: Text?,                 // the column whose cells divide the rows into groups, such as hosts
  only: List<(Text, Text)>,  // keep only the rows that have this value, or another that's given
}

Options is cli.Cli {
  file as "FILE",
  columns as "COLUMN",
  time as "--time COLUMN",
  by as "--by COLUMN",
  only as "--only COLUMN=VALUE"
}

const poll_interval = 250ms

// How long the program has to finish after a signal such as SIGTERM.
const time_to_stop = 5s

// Esc and then a quick letter are two keys here, and the mouse is left to the screen reader.
const screen_options = ui.Options { uses_mouse: false, uses_alt: false }

// Passes on what the file has gained, and returns whether more is waiting.
fn poll(edit file: Follower, edit app: App) -> Bool {
  growth = file.poll() catch e {
    app.note_trouble("{e.reason}")
    return false
  }

  app.receive(growth, ui.elapsed())
  app.is_behind()
}

// Takes over the terminal, runs the view until it ends, and then puts the terminal back.
fn run_on_screen(edit file: Follower, edit app: App) -> ui.Ending {
  var has_more = true
  (ending, received) = terminal.full_screen(time_to_stop, screen => with ScreenIo = screen.io() {
    // `ui.run` would copy all that has been read and said, at every event.
    ui.run_without_undo(screen_options, (edit provider) => with ui.View = edit provider {
      is_tick = ui.every("poll", if has_more { 1ms } else { poll_interval })
      if is_tick { has_more = poll(edit file, edit app) }
      if view.show(edit app, is_tick) { ScreenIo.write("\x07") }
    })
  })

  // If a signal stopped the program, it exits by that signal once main has returned.
  if received is some(signal) { Signals.exit_with_signal(signal) }
  ending
}

fn main() -> u8 {
  options = cli.read<Options>("sparkline") catch e { return cli.report(e) }
  local_zone = zone.local(system.time_zone()) catch e { return io.report(2, "sparkline: {e}") }
  var file = Follower.new(options.file.path())
  _ = file.open() catch e { return io.report(1, "sparkline: {e}") }

  choices = Choices {
    columns: options.columns,
    time: options.time,
    by: options.by,
    only: options.only,
    local_zone,
  }

  var app = App.new(options.file.text(), choices)
  ending = run_on_screen(edit file, edit app) catch e {
    return io.report(1, "sparkline: can't use the terminal: {e}")
  }

  match ending {
    :quit => 0
    :interrupted => 130  // as a shell reports Ctrl-C
  }
}
