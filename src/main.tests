// These tests run the real main on a fake terminal. Time is simulated, so waiting takes no time.
import sockets { FakeSignals }
import system { FakeDisk, FakeEnv, FakeLog, FakeStdin, FakeStdout }
import tasks
import unix { FakeTerminal }
import ./helpers { busy_rows, file_with_notes, list_header, pass_header, troll_rows, two_antennas }
import ./keys { ctrl_c, ctrl_q }

with Env = FakeEnv { vars: Map(), arguments: ["passes.csv"] },
  Fs, Disk = FakeDisk.new(),
  Log = FakeLog.new(),
  Signals = FakeSignals.new(),
  Stdin = FakeStdin { input: [], stays_open: true },
  Stdout, Console = FakeStdout.new(),
  Terminal = FakeTerminal.new()

fn write_passes(rows: [u8]) { Fs.files["passes.csv"] = concat([pass_header, rows, "\n"]) }

fn write_list(name: Str, rows: Str) { Fs.files[name] = concat([list_header, rows]) }

// The line is split at its spaces, and '' is an empty argument, as in a shell.
fn set_arguments(line: Str) {
  Env.arguments = line.words().map(word => word.replace("''", ""))
}

// Returns the message about a wrong command line.
fn refusal_of(line: Str) -> Text {
  set_arguments(line)
  Log.lines.clear()
  expect main() == 2
  "{Log.lines[0]}"
}

test "it shows the file, Ctrl-Q quits, and the terminal is put back" {
  run_as_written()  // If the key were lost, the program would rightly keep running.
  write_passes(troll_rows)
  Stdin.after(1s, ctrl_q)
  expect main() == 0 and Terminal.mode is :normal
  expect Stdout.out.contains("Kiruna")
}

test "Ctrl-C isn't a success" {
  run_as_written()
  write_passes(troll_rows)
  Stdin.after(1s, ctrl_c)
  expect main() == 130
}

test "the terminal is put back after SIGTERM" {
  run_as_written()  // If the signal were lost, the program would rightly keep running.
  write_passes(troll_rows)
  Signals.after(1s, :term)
  _ = main()
  expect Terminal.mode is :normal and Signals.exit_signal == :term
}

test "it says so if there's no terminal" {
  write_passes(troll_rows)
  Terminal.attached = false
  expect main() == 1 and Log.lines.any(line => line.contains("can't use the terminal"))
}

test "it says so if the file is missing" {
  expect main() == 1 and Log.lines == [`handover: "passes.csv": no such file or folder`]
}

test "nothing is shown from a file with a bad row" {
  write_passes("A,B,1,2\nA,B,9,8")
  expect main() == 1 and Stdout.out.is_empty()
  expect Log.lines == ["handover: line 3: the satellite sets before it rises"]
}

test "a row that's saved as Latin-1 is refused by its line" {
  write_passes(concat(["A,B,1,2\nTroms", [0xf8], ",B,1,2"]))
  expect main() == 1 and Stdout.out.is_empty()
  expect Log.lines == ["handover: line 3: it isn't UTF-8 text"]
}

test "a row that isn't CSV is refused by its line" {
  write_passes("A,B,1,2\nA,B,9")
  expect main() == 1 and Stdout.out.is_empty()
  expect Log.lines == ["handover: line 3: a row has a different number of cells than the header"]
}

test "ditto marks in two rows running are refused at the first" {
  Fs.files["passes.csv"] = copy file_with_notes(`"`).bytes
  Terminal.attached = false  // If the file were accepted, the program would wait for a key.
  expect main() == 1
  expect Log.lines == ["handover: line 3: a quote isn't closed on its own line"]
}

test "a time that's far from the day is refused, with its column and the limits" {
  (row, column) = each(
    ("Troll,GEO,-86401,0", "rise"),
    ("Troll,GEO,0,172801", "set"),
    ("Troll,GEO,1799280600,1799281200", "rise"),
    ("Perth,AQUA,600,1200000", "set"),
  )
  write_passes(row)
  Terminal.attached = false
  expect main() == 1
  expect Log.lines == [
    "handover: line 2: the {column} time has to be from -86400 to 172800, "
      + "as times are seconds from the midnight that starts the day",
  ]
}

test "the list of antennas is used in the plan" {
  run_as_written()
  write_passes(busy_rows)
  write_list("list.csv", two_antennas)
  set_arguments("passes.csv --antennas list.csv")
  Stdin.after(1s, ctrl_q)
  expect main() == 0 and Stdout.out.contains("KI-1") and Stdout.out.contains("SUOMI")
}

test "nothing is shown if the list of antennas has a bad line" {
  nine = List.filled_by(9, n => "Kiruna,A{n + 1}").join("\n")
  (rows, message) = each(
    ("Kiruna,KI-1\nKirnua,KI-2", "line 3: the station has no row among the passes"),
    ("Kiruna,KI-1\nPerth,KI-1\nKiruna,KI-1", "line 4: the station already has that antenna"),
    (nine[..], "line 10: the station already has eight antennas"),
    ("Kiruna,", "line 2: the antenna has no name"),
  )
  write_passes(busy_rows)
  write_list("list.csv", rows)
  set_arguments("passes.csv --antennas list.csv")
  Terminal.attached = false
  expect main() == 1 and Stdout.out.is_empty()
  expect Log.lines == ["handover: antennas: {message}"]
}

test "it says so if the list of antennas is missing" {
  write_passes(troll_rows)
  set_arguments("--antennas list.csv passes.csv")
  expect main() == 1 and Log.lines == [`handover: antennas: "list.csv": no such file or folder`]
}

test "if both files are bad, the only message is about the passes" {
  write_passes("Kiruna,TERRA,600,0")
  write_list("list.csv", "Kiruna,")
  list = each("list.csv", "missing.csv")
  set_arguments(each("passes.csv --antennas {list}", "--antennas {list} passes.csv"))
  expect main() == 1 and Log.lines == ["handover: line 2: the satellite sets before it rises"]
}

test "the shift is used in the plan, with or without a list of antennas" {
  run_as_written()
  write_passes(busy_rows)
  write_list("list.csv", two_antennas)
  set_arguments("--shift 00:07-00:19 passes.csv {each("--antennas list.csv", "")}")
  Stdin.after(1s, ctrl_q)
  expect main() == 0 and Stdout.out.contains("00:07-00:19") and Stdout.out.contains("00:19:00")
  expect Stdout.out.contains("KI-1") == Env.arguments.has("--antennas")
}

test "a bad shift is a wrong command line" {
  shift = each(
    "14:00-06:00",
    "06:00-06:00",
    "6-14",
    "06:00",
    "06:60-14:00",
    "22:00-24:01",
    "''",
    "-01:00-06:00",
  )
  set_arguments("passes.csv --shift {shift}")
  Terminal.attached = false
  expect main() == 2 and Stdout.out.is_empty()
  expect Log.lines[0]
    == "handover: --shift has to be HH:MM-HH:MM, from 00:00 to 24:00, with the earlier time first "
      + "(see --help)"
}

test "a shift that's left out, or typed with spaces, is named in the message" {
  line = each(
    "passes.csv --shift",
    "--shift passes.csv",
    "passes.csv --shift 06:00 14:00",
    "--shift 06:00 - 14:00 passes.csv",
  )
  expect refusal_of(line).starts_with("handover: --shift ")
}

test "a bad shift that's joined by = isn't blamed on the file" {
  spaced = refusal_of("passes.csv --shift 06:00 14:00")
  expect refusal_of("passes.csv --shift={each("06:00 14:00", "06:00 - 14:00")}") == spaced
}

test "the message is about the shift if that's bad, however it's spelled and wherever it is" {
  value =
    each("06:00-14:00", "06:00 14:00", "06:00 - 14:00", "06:00- 14:00", "06:00 -14:00", "6=14")
  option = "--shift{each(" ", "=")}{value}"
  files = each("", "passes.csv", "passes.csv more.csv")
  if value == "06:00-14:00" and files == "passes.csv" { return }
  message =
    refusal_of(each("{files} {option}", "{option} {files}", "--antennas K {option} {files}"))
  expect message.contains(if value == "06:00-14:00" { "FILE" } else { "--shift has to be HH:MM" })
}

test "the end of a shift isn't taken for an unknown option, but a real one is still named" {
  expect refusal_of("--shift 06:00 -14:00 passes.csv").starts_with("handover: --shift has to be")
  expect refusal_of("passes.csv --shift 06:00-14:00 --dish").contains("unknown option --dish")
}

test "a bad shift is named ahead of an unknown option" {
  write_passes(troll_rows)
  line = "passes.csv {each("--dish --shift 6-14", "--shift 6-14 --dish")}"
  expect refusal_of(line).starts_with("handover: --shift has to be HH:MM-HH:MM")
}

test "after --, a file isn't taken for a shift" {
  expect refusal_of("passes.csv -- --shift{each(" ", "=")}6-14").contains("FILE")
}

test "a good shift isn't blamed for another mistake" {
  line = each("passes.csv more.csv --shift 06:00-14:00", "passes.csv --shift=06:00-14:00 more.csv")
  expect refusal_of(line).contains("too many arguments for FILE")
}

test "an option that's given twice is refused, before any file is read" {
  (first, second, option) = each(
    ("--antennas K", "--antennas T", "--antennas"),
    ("--antennas=K", "--antennas K", "--antennas"),
    ("--shift 22:00-24:00", "--shift 00:00-06:00", "--shift"),
    ("--shift=06:00-14:00", "--shift 06:00-14:00", "--shift"),
  )
  write_passes(troll_rows)
  write_list("K", two_antennas)
  write_list("T", "Troll,TR-1")
  file = each("passes.csv", "missing.csv")
  set_arguments(each("{file} {first} {second}", "{first} {file} {second}"))
  Terminal.attached = false
  expect main() == 2 and Stdout.out.is_empty()
  expect Log.lines[0] == "handover: {option} can be given only once (see --help)"
}

test "an option that's repeated with no value is said to need one" {
  write_passes(troll_rows)
  expect refusal_of("passes.csv --antennas K --antennas").contains("--antennas needs a value")
}

test "a good shift doesn't hide a bad one before it" {
  expect refusal_of("passes.csv --shift 6-14 --shift 06:00-14:00").starts_with("handover: --shift ")
}

test "each option may be given once, with a space or = before its value" {
  run_as_written()
  write_passes(troll_rows)
  write_list("K", two_antennas)
  set_arguments("passes.csv --antennas{each(" ", "=")}K --shift{each(" ", "=")}00:00-06:00")
  Stdin.after(1s, ctrl_q)
  expect main() == 0 and Stdout.out.contains("KI-1 (1 of 2)") and Stdout.out.contains("00:00-06:00")
}

type Argument = file | antennas(is_kirunas: Bool) | shift(is_early: Bool)

// Each has whether its value is joined to it by =.
type Arguments = List<(Argument, Bool)> where it.size <= 4

// Returns how it's typed, and something that the first screen only shows if it's used.
fn text_and_sign(argument: Argument) -> (Str, Str) {
  match argument {
    :file => ("passes.csv", "TERRA")
    :antennas(true) => ("--antennas K", "KI-1")
    :antennas(false) => ("--antennas O", "OTHER-1")
    :shift(true) => ("--shift 00:00-06:00", "00:00-06:00")
    :shift(false) => ("--shift 00:05-24:00", "00:05-24:00")
  }
}

test "the screens open with every argument in use, or not at all" (arguments: Arguments) {
  run_as_written()
  write_passes(troll_rows)
  write_list("K", two_antennas)
  write_list("O", "Kiruna,OTHER-1")
  texts = arguments.map(((argument, is_joined)) => {
    text_and_sign(argument).0.replace(" ", if is_joined { "=" } else { " " })
  })

  set_arguments(texts.join(" "))
  Stdin.after(1s, ctrl_q)
  code = main()
  if code == 0 {
    expect arguments.all(((argument, _)) => Stdout.out.contains(text_and_sign(argument).1))
  }

  is_right = arguments.count(((argument, _)) => argument is :file) == 1
    and arguments.count(((argument, _)) => argument is :antennas(_)) <= 1
    and arguments.count(((argument, _)) => argument is :shift(_)) <= 1
  expect code == if is_right { 0 } else { 2 }
}

test "--help names both options" {
  set_arguments("--help")
  tasks.each_index(1, _ => { _ = main() })  // It quits, which would end the test's own task.
  expect tasks.Exit.quit(0) called
  expect Stdout.out.contains("--antennas LIST") and Stdout.out.contains("--shift FROM-TO")
}

test "a wrong command line has its own exit code" {
  set_arguments(each("", "passes.csv more.csv", "passes.csv --antennas"))
  expect main() == 2 and Stdout.out.is_empty()
}
