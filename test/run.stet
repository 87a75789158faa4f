// Types into the built program, PROGRAM, on a terminal of its own, with a file of a million passes,
// then again with eight antennas at every station, and then with a shift as well.
import exec
import io
import net
import settings
import tasks
import extra/tui

// A script can't import src/keys.tests, so these are named again.
const ctrl_n = "\x0e"
const ctrl_q = "\x11"
const down = "\x1b[B"
const end = "\x1b[F"
const enter = "\r"
const right = "\x1b[C"
const tab = "\t"
const up = "\x1b[A"

// At every station, SAT-n rises at n minutes and stays for ten. SAT-0 is tracked first, and then
// every tenth one, until the last of the 1,400 sets at 23:29:00.
fn large_file() -> Text {
  var text = "station,satellite,rise,set\n"
  for satellite in reverse 0..1400 {
    for station in 0..800 {
      text.add("Site {station},SAT-{satellite},{satellite * 60},{satellite * 60 + 600}\n")
    }
  }

  text
}

fn large_list() -> Text {
  "station,antenna\n" + List.filled_by(800 * 8, n => "Site {n / 8},A{n % 8 + 1}\n").join("")
}

// Plays the program's output on `screen`, which is a terminal emulator, until that shows `text`.
fn wait_for(terminal: net.Conn, edit screen: tui.Pane, text: Str) {
  while not screen.frame(0).text().words().list().join(" ").contains(text) {
    output = tasks.limit_waits(60s, () => terminal.next()) catch _ { none }
    _ = screen.push(output else panic("it didn't show {text}, but {screen.frame(0).text()}"))
  }
}

// The keys to type, and what the screen then has to show.
type Step = (Text, Text)

const steps: List<Step> = [
  ("", "Stations 800/800"),
  ("site 799", "Stations 1/800"),
  (enter, "Compare (1)"),
  (tab + down, "SAT-10 00:10:00 00:20:00 10m 00s"),
  (end, "── gap ── 23:29:00 24:00:00 31m 00s"),
  (up + enter, "Site 799 23:19:00 23:29:00 9m 00s"),
  (right, "23:20:00 SAT-1399"),
]

// The antennas take the first eight satellites as they rise, and then every tenth one each.
const antenna_steps: List<Step> = [
  ("", "Stations 800/800"),
  ("site 799", "Stations 1/800"),
  (enter, "Compare (1)"),
  (ctrl_n, "A2 (2 of 8)"),
  (tab, "── idle ── 00:00:00 00:01:00 1m 00s"),
  (down + down, "SAT-11 00:11:00 00:21:00 10m 00s"),
  (enter, "Site 799/A2 00:11:00 00:21:00 10m 00s"),
  (right, "Chains 1–4 of 8"),
]

// SAT-351 to SAT-839 have a second in the shift. Each antenna hands over every ten minutes, and the
// first does so just at 06:00 and at 14:00.
const shift_steps: List<Step> = [
  ("", "06:00-14:00"),
  ("", "100.0% tracked, 384 handovers"),
  ("site 799", "Stations 1/800"),
  (enter + ctrl_n, "A2 (2 of 8)"),
  (tab, "SAT-351 06:00:00 06:01:00 1m 00s"),
  (end, "SAT-831 13:51:00 14:00:00 9m 00s"),
  (enter, "Site 799/A2 13:51:00 14:01:00 9m 00s"),
  ("sat-840", "SAT-840 0 passes"),
]

fn main() {
  io.save("passes.csv", large_file(), durable: false)
  io.save("antennas.csv", large_list(), durable: false)
  program = settings.program("PROGRAM") else panic("PROGRAM isn't set")
  browse("{program} passes.csv", steps)

  // An option can't follow an interpolated command, so this one is written out for the shell.
  io.save("with_list.sh", `exec "$PROGRAM" --antennas antennas.csv passes.csv "$@"`, durable: false)
  browse("sh with_list.sh", antenna_steps)
  browse("sh with_list.sh --shift 06:00-14:00", shift_steps)
}

fn browse(command: exec.Command, script: [Step]) {
  options = exec.Start {
    input: :terminal,
    output: :terminal,
    rows: 24,
    columns: 80,
    input_permit: exec.any_input(),
  }

  :started(child) = exec.start(command, options) else panic("it didn't start")
  terminal = Exec.stream(child, :input) else panic("it has no terminal")
  var screen = tui.Pane.new(80, 24, 0)
  for (keys, expected) in script {
    terminal.add(keys.bytes)
    wait_for(terminal, edit screen, expected)
  }

  terminal.add(ctrl_q.bytes)

  // Read to the end, since it can't end while the terminal's buffer is full.
  while tasks.limit_waits(10s, () => terminal.next()) is not none {}
  if not exec.wait_for_end(child) is :exited(0) { panic("it didn't end cleanly") }
}
