// braid FILE...
//
// Shows a season of collar positions as bands that split and rejoin.
import cli
import io
import screen_io { ScreenIo }
import system
import terminal
import time
import zone { Zone }
import extra/term_ui as ui
import ./app { App, EntrySize }
import ./demo
import ./printout
import ./reports { Reports }
import ./season { Season }
import ./sightings { Meters }
import ./view

// Shows a season of reindeer collar positions as bands that split and rejoin. Each FILE is CSV,
// with the columns collar, time, latitude and longitude.
data Options {
  files: List<cli.File>,
  demo: Bool,               // show a made-up season
  log: Bool,                // print the partings, reunions and turn-ups as CSV, and exit
  near: Meters = 1000,      // how far an animal can be from the next in its group, in meters
  lasting: Hours = 12,      // how long a separation or a meeting has to last, in hours
  at_least: EntrySize = 1,  // keep to entries in which this many collars left, joined or turned up
  from: time.Date?,         // leave out the days before this one, such as 2026-04-01
  to: time.Date?,           // leave out the days after this one
  silent_after: Hours?,     // the longest gap between reports that isn't silence, in hours
} where files.is_empty() == demo, "give either files of collar positions or --demo"

type Hours = Int where 1 <= it <= 24 * 366

Options is cli.Cli {
  files as "FILE", from as "--from DATE", to as "--to DATE", silent_after as "--silent-after HOURS"
}

type Failure { message: LogLine }

// How long the program has to finish after a signal such as SIGTERM.
const time_to_stop = 5s

fn read_files(files: [cli.File], local: Zone) -> Reports {
  var collars: Reports = Map()
  for file in files {
    text = io.read_text(file.path()) catch e { fail Failure { message: "{e}" } }
    reports.read_csv(edit collars, text, local) catch e { fail Failure { message: "{file}: {e}" } }
  }

  collars
}

fn load(options: Options) -> App {
  local = zone.local(system.time_zone()) catch e { fail Failure { message: "{e}" } }
  var collars = if options.demo { demo.reports() } else { read_files(options.files, local) }
  reports.keep_days(edit collars, options.from, options.to, local)
  tracks = Season.new(collars, options.silent_after) catch e { fail Failure { message: "{e}" } }
  var app = App.new(tracks, local, options.near, options.lasting)
  app.at_least = options.at_least
  app
}

// Takes over the terminal, runs the view until it ends, and then puts the terminal back.
fn run_on_screen(take app: App) -> ui.Ending {
  var state = view.State { app }
  (ending, received) = terminal.full_screen(time_to_stop, screen => with ScreenIo = screen.io() {
    ui.run(
      edit state,
      ui.Options { uses_mouse: false, uses_alt: false },
      (edit draft, edit provider) => with ui.View = edit provider {
        view.show(edit draft, text => ScreenIo.write(text))
      },
    )
  })

  // If a signal stopped the program, it exits by that signal once main has returned.
  if received is some(signal) { Signals.exit_with_signal(signal) }
  ending
}

fn print_log(app: App) -> u8 {
  io.write_stdout(printout.text_of(app)) catch e {
    if e.reason is :closed { return 141 }  // as a shell reports a closed pipe, such as `| head`
    return io.report(1, "braid: can't print the log: {e}")
  }

  0
}

fn main() -> u8 {
  options = cli.read<Options>("braid") catch e { return cli.report(e) }
  app = load(options) catch e { return io.report(1, "braid: {e.message}") }
  if options.log { return print_log(app) }

  ending = run_on_screen(app) catch e { return io.report(1, "braid: can't use the terminal: {e}") }

  match ending {
    :quit => 0
    :interrupted => 130  // as a shell reports Ctrl-C
  }
}
