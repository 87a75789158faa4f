// handover FILE [--antennas LIST] [--shift FROM-TO]
//
// Reads a file of predicted passes, and shows each ground station's handover chains.
import cli
import io
import screen_io { ScreenIo }
import terminal
import extra/term_ui as ui
import ./antenna_list { AntennaList }
import ./app { App }
import ./catalog { Catalog }
import ./pass_file
import ./plan { Plan }
import ./shift { Shift }
import ./view

// Browses the handover chains of ground stations. FILE is CSV with the columns station, satellite,
// rise and set, and its times are whole seconds from the start of the day.
data Options {
  file: cli.File,
  antennas: cli.File?,  // CSV with the columns station and antenna, and a row for each antenna
  // show and count only FROM up to TO, each HH:MM within one day, as in 06:00-14:00
  shift: Shift?,
}

Options is cli.Cli {
  file as "FILE", antennas as "--antennas LIST", shift as "--shift FROM-TO"
}

// How long the program has to finish after a signal such as SIGTERM.
const time_to_stop = 5s

// Takes over the terminal, runs the view until it ends, and then puts the terminal back.
fn browse(plan: Plan) -> ui.Ending {
  var app = App.new(plan)
  (ending, received) = terminal.full_screen(time_to_stop, screen => with ScreenIo = screen.io() {
    ui.run(edit app, (edit draft, edit provider) => with ui.View = edit provider {
      view.show(edit draft, plan)
    })
  })

  // If a signal stopped the program, it exits by that signal once main has returned.
  if received is some(signal) { Signals.exit_with_signal(signal) }
  ending
}

// With no file, no station is listed.
fn read_antennas(file: cli.File?, catalog: Catalog) -> AntennaList {
  claim if succeeds and file is not none {
    last io.read returned contents
      and last antenna_list.parse(given, _) returned parsed
      and given == contents
      and identical(result, parsed)
  }

  path = file?.path() else return AntennaList.new()
  antenna_list.parse(io.read(path), catalog)
}

// Returns what to tell the operator about a wrong command line.
fn explain(error: cli.Error) -> cli.Error {
  match error.reason {
    :repeated => cli.invalid("handover", "{error.name} can be given only once")
    :too_few | :too_many | :unknown_option => blame_shift(error)
    else => error
  }
}

// If a shift is typed with spaces, the rest of it is taken for a file or an option, and it's that
// which is found to be wrong first.
fn blame_shift(error: cli.Error) -> cli.Error {
  arguments = Env.args()
  for at, argument in arguments {
    if argument == "--" { break }  // The rest are files.
    var value = argument.strip_prefix("--shift=")
    if argument == "--shift" and at + 1 < arguments.size { value = arguments[at + 1] }
    if value is some(text) and Shift.read(text) is none {
      return cli.invalid("handover", "--shift {shift.format_rule}")
    }
  }

  error
}

fn main() -> u8 {
  // The screens only open on the plan for all that was read from the files.
  claim before pass_file.parse(given) { last io.read returned contents and given == contents }
  claim before browse(shown) {
    last pass_file.parse returned parsed
      and identical(shown.catalog, parsed)
      and last read_antennas returned listed
      and identical(shown.list, listed)
  }

  // They have the shift that was asked for, and none if none was.
  claim before browse(shown) {
    last cli.read<Options> returned asked and shown.shift == asked.shift
  }

  options = cli.read<Options>("handover", reject_repeats: true) catch e {
    return cli.report(explain(e))
  }

  bytes = io.read(options.file.path()) catch e { return io.report(1, "handover: {e}") }
  catalog = pass_file.parse(bytes) catch e { return io.report(1, "handover: {e}") }
  list = read_antennas(options.antennas, catalog) catch e {
    return io.report(1, "handover: antennas: {e}")
  }

  plan = Plan.new(catalog, list, options.shift)
  ending = browse(plan) catch e { return io.report(1, "handover: can't use the terminal: {e}") }
  match ending {
    :quit => 0
    :interrupted => 130  // as a shell reports Ctrl-C
  }
}
