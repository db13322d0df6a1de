// waited FILE...
// waited --demo
//
// Loads timed call records, and shows what slow requests waited for.
import cli
import io
import screen_io { ScreenIo }
import system
import terminal
import extra/term_ui as ui
import ./app { App }
import ./capture { Capture }
import ./demo
import ./records { Record }
import ./view

// Shows what slow requests waited for. Each FILE is CSV, with a row for each call and the columns
// request, id, parent, service, operation, machine, start_us, duration_us and optionally async.
data Options {
  files: List<cli.File>,
  demo: Bool,  // explore a made-up marketplace instead of loading files
} where demo == files.is_empty(), "give either a FILE to load or --demo"

Options is cli.Cli { files as "FILE" }

// How long the program has to finish after a signal such as SIGTERM.
const time_to_stop = 5s

const demo_requests = 1200

type Failure { message: LogLine }

fn read_records(files: [cli.File]) -> List<Record> {
  var loaded = List<Record>()
  for file in files {
    contents = io.read(file.path()) catch e { fail Failure { message: "{e}" } }
    loaded.append(records.parse(contents) catch e {
      fail Failure { message: "{file}: {system.unquoted_line("{e}")}" }
    })
  }

  if loaded.is_empty() {
    fail Failure { message: "there are no calls in what was loaded" }
  }

  loaded
}

fn load(options: Options) -> List<Record> {
  if options.demo { demo.traffic(demo_requests) } else { read_records(options.files) }
}

// Takes over the terminal, runs the view until it ends, and then puts the terminal back.
fn run_on_screen(edit app: App) -> ui.Ending {
  (ending, received) = terminal.full_screen(time_to_stop, screen => with ScreenIo = screen.io() {
    ui.run(edit app, (edit draft, edit provider) => with ui.View = edit provider {
      view.show(edit draft)
    })
  })

  // If a signal stopped the program, it exits by that signal once main has returned.
  if received is some(signal) { Signals.exit_with_signal(signal) }
  ending
}

fn main() -> u8 {
  options = cli.read<Options>("waited") catch e { return cli.report(e) }
  loaded = load(options) catch e { return io.report(1, "waited: {e.message}") }
  var app = App(Capture(loaded))
  ending = run_on_screen(edit app) catch e {
    return io.report(1, "waited: can't use the terminal: {e}")
  }

  match ending {
    :quit => 0
    :interrupted => 130  // as a shell reports Ctrl-C
  }
}
