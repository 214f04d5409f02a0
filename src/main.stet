// old-names FILE
//
// Finds a dimension's members by their current or past names, and prints the surrogate key that was
// valid at a chosen moment.
import cli
import io
import screen_io { ScreenIo }
import system
import terminal
import time
import user
import zone
import extra/term_ui as ui
import ./dimension { Dimension }
import ./history_file { History, Layout }
import ./index { Index }
import ./instant { Instant, nanos_per_second }
import ./picker { Picker }
import ./stamp { Stamp }
import ./timing { StartTime, Timing }
import ./view { App, Clipboard }

// Standard output is for the key, and for --help. The screen writes to it too, but only while the
// terminal has taken its place.
claim never uses Stdout except [print_key, cli.read, cli.report, terminal.full_screen, ScreenIo]
claim before terminal.full_screen inside terminal.take_over_output { true }
claim never uses print_key except [run]
claim never uses user.any_copy except [Clipboard.put]

// Finds a member of a dimension by any name that it has had, or by its id. FILE is the dimension's
// history, as CSV with a row for each version.
data Options {
  file: cli.File,
  date: Stamp?,                             // the date or time to start at, if not now
  key: Text = Layout {}.key,                // the column of surrogate keys
  member: Text = Layout {}.member,          // the column that says which member a row belongs to
  name: Text = Layout {}.name,              // the column of names
  valid_from: Text = Layout {}.valid_from,  // the column of starts
  valid_to: Text = Layout {}.valid_to,      // the column of ends
  inclusive_end: Bool,                      // a version is still valid at its end
}

Options is cli.Cli {
  file as "FILE",
  date as "--date YYYY-MM-DD[THH:MM]",
  key as "--key COLUMN",
  member as "--member COLUMN",
  name as "--name COLUMN",
  valid_from as "--from COLUMN",
  valid_to as "--to COLUMN"
}

// How long the program has to finish after a signal such as SIGTERM.
const time_to_stop = 5s

type Failure { message: Text }

type DesktopClipboard {}

DesktopClipboard is Clipboard {
  fn put(self, text: Str) -> Clipboard.put {
    claim before user.any_copy(copied) { copied == text }

    if user.any_copy(text) { :copied } else { :unavailable }
  }
}

fn load(options: Options) -> (Dimension, Timing) {
  // The versions are the rows of the file that was named, read as the options say.
  claim before history_file.parse(text, layout) {
    (any io.read_text(path) returned contents { path == options.file.path() and contents == text })
      and layout.has_inclusive_end == options.inclusive_end
      and (layout.key, layout.member, layout.name) == (options.key, options.member, options.name)
      and (layout.valid_from, layout.valid_to) == (options.valid_from, options.valid_to)
  }

  claim before Dimension.of(rows) {
    any history_file.parse(_, _) returned parsed { parsed.versions == rows }
  }

  claim if succeeds {
    (any Dimension.of(_) returned dimension { identical(result.0, dimension) })
      and any history_file.parse(_, _) returned parsed { result.1 == parsed.timing }
  }

  text = io.read_text(options.file.path()) catch e { fail Failure { message: e.unquoted() } }
  layout = Layout {
    key: options.key,
    member: options.member,
    name: options.name,
    valid_from: options.valid_from,
    valid_to: options.valid_to,
    has_inclusive_end: options.inclusive_end,
  }

  History { versions, timing } = history_file.parse(text, layout) catch e {
    fail Failure { message: "{options.file.text()}: {e}" }
  }

  dimension = Dimension.of(versions) catch overlap {
    fail Failure { message: "{options.file.text()}: {overlap.text(timing)}" }
  }

  (dimension, timing)
}

fn start_time() -> StartTime {
  local = zone.local(system.time_zone()) catch e {
    fail Failure { message: "can't tell today's date: {e}" }
  }

  now = Clock.now()
  wall = local.to_local(now)
  StartTime {
    utc: whole_second(time.date(now), time.time_of_day(now)),
    local: whole_second(wall.date, wall.time),
  }
}

fn whole_second(date: time.Date, clock: time.TimeOfDay) -> Instant {
  Instant(date, clock.ms_since_midnight() / 1000 * nanos_per_second)
}

// Takes over the terminal, runs the view until it ends, and then puts the terminal back. Standard
// output is left for the key, so that `key=$(old-names FILE)` works.
fn run_on_screen(edit app: App) -> ui.Ending {
  // So the key can only come from the history that was loaded.
  claim never uses Index.new

  (ending, received) = terminal.take_over_output(() => {
    terminal.full_screen(time_to_stop, screen => with ScreenIo = screen.io() {
      // `ui.run` would isolate the view, which leaves a search just one core.
      ui.run_without_undo((edit provider) => with ui.View = edit provider {
        with Clipboard = DesktopClipboard {} { view.show(edit app) }
      })
    })
  }) catch e {
    fail Failure { message: "can't use the terminal: {e}" }
  }

  // If a signal stopped the program, it exits by that signal once main has returned.
  if received is some(signal) { Signals.exit_with_signal(signal) }
  ending
}

fn print_key(picker: Picker) {
  claim before Console.print(line) { picker.is_right_key(line) }
  claim Console.print.calls.size == 1
  claim never uses Stdout except [Console.print]

  version = picker.answer() else panic("only a key that's on the screen can be accepted")
  Console.print(version.key)
}

fn run(options: Options) -> u8 {
  // It prints one key if it exits with 0, and otherwise none.
  claim print_key.calls.size == Int(succeeds and result == 0)
  claim if succeeds {
    any run_on_screen(app) returned ending {
      (result == 0) == (ending is :quit and app.is_accepted)
    }
  }

  claim before print_key(picker) {
    any run_on_screen(app) returned :quit { app.is_accepted and identical(app.picker, picker) }
  }

  // The screen opens on the history that was loaded, as of now and at the moment that was asked
  // for.
  claim before run_on_screen(app) {
    (any load(_) returned (dimension, timing) {
      identical(app.picker.index.dimension, dimension) and app.picker.timing == timing
    })
      and any start_time returned started {
        app.picker.index.now == app.picker.timing.now(started)
          and app.picker.moment
            == if options.date is some(asked) {
              app.picker.timing.moment_for(asked)
            } else {
              app.picker.index.now
            }
      }
  }

  started = start_time()
  (dimension, timing) = load(options)
  now = timing.now(started)
  moment = if options.date is some(asked) {
    timing.moment_for(asked)
      else fail Failure { message: "--date has a zone, but {options.file.text()} has none" }
  } else {
    now
  }

  var app = App { picker: Picker.new(Index.new(dimension, now), timing, moment) }
  match run_on_screen(edit app) {
    :quit if app.is_accepted => {
      print_key(app.picker)
      0
    }
    :quit => 1
    :interrupted => 130  // as a shell reports Ctrl-C
  }
}

fn main() -> u8 {
  options = cli.read<Options>("old-names") catch e { return cli.report(e) }
  run(options) catch failure {
    io.report(2, "old-names: {system.unquoted_line(failure.message)}")
  }
}
