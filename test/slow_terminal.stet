// Runs the built program, PROGRAM, on terminals that stop reading its output or read it slowly.
import error
import exec
import net
import settings
import tasks
import extra/tui

// The program's terminal, and all that has been read from it.
type Link { terminal: net.ConnId, output: List<u8> = [] }

fn Link.read(edit self, max_bytes: Int) {
  if tasks.limit_waits(10s, () => Net.read(@terminal, edit @output, max_bytes)) is not :ok(_) {
    panic("it stopped drawing, and shows {@screen()}")
  }
}

fn Link.sip(edit self) {
  @read(200)
  _ = tasks.sleep(50ms)
}

fn Link.screen(self) -> Text {
  var pane = tui.Pane.new(80, 24, 0)
  _ = pane.push(@output)
  pane.frame(0).text()
}

fn Link.wait_for(edit self, text: Str) {
  while not @output.contains(text) { @read(1 << 16) }
}

// The clock of each frame so far, in hundredths of a second.
fn Link.clocks(self) -> List<Int> {
  tops = @output.utf8_lossy().split_text("   Drops").map(part => "{part.last_bytes(7)}")
  tops[..tops.size - 1].map(clock => {
    digits = clock.replace(":", "").replace(".", "").to_int() else panic("{clock} isn't a clock")
    digits / 10_000 * 6000 + digits % 10_000
  })
}

// Races until 0:02, lets `hold_up` have the terminal, and checks that the clock never jumped.
fn race(hold_up: fn(edit Link) fails error.Error) {
  program = settings.program("PROGRAM") else panic("PROGRAM isn't set")
  options = exec.Start {
    input: :terminal,
    output: :terminal,
    rows: 24,
    columns: 80,
    settings: [
      exec.EnvVar { name: "TERM", value: "xterm-256color" },
      exec.EnvVar { name: "COLORTERM", value: "truecolor" },
      exec.EnvVar { name: "NO_COLOR", value: "" },
    ],
    input_permit: exec.any_input(),
  }

  command = exec.any_program(program.words()[0], ["--seed", "3"])
  :started(child) = exec.start(command, options) else panic("it didn't start")
  terminal = Exec.stream(child, :input) else panic("it has no terminal")
  var link = Link { terminal }
  link.wait_for("The Soap Boat Regatta")
  link.terminal.add("3\r".bytes)
  link.wait_for("0:02.")
  hold_up(edit link)
  clocks = link.clocks()
  _ = take child  // This kills it.

  for at in 1..clocks.size {
    if clocks[at] > clocks[at - 1] + 25 { panic("it jumped from {clocks[at - 1]} to {clocks[at]}") }
  }
}

// Reads nothing for 20 seconds, and presses the key 3 seconds in.
fn stall(edit link: Link, key: Str, expected: Str) {
  _ = tasks.sleep(3s)
  link.terminal.add(key.bytes)
  _ = tasks.sleep(17s)
  link.wait_for(expected)
  if not key.is_empty() and link.clocks().any(clock => clock >= 400) {
    panic("it ran on unseen, and shows {link.screen()}")
  }
}

// Reads 4,000 bytes a second, and pauses after 20 seconds of that.
fn crawl(edit link: Link) {
  for _ in 0..400 { link.sip() }
  seen = link.clocks().last() else panic("nothing was drawn")
  link.terminal.add(" ".bytes)
  while not link.output.contains("Paused") {
    link.sip()
    if link.clocks().any(clock => clock > seen + 100) { panic("it ran on after the pause") }
  }
}

fn main() {
  _ = tasks.all(
    () => race((edit link) => stall(edit link, " ", "Paused")),
    () => race((edit link) => stall(edit link, "q", "Quit this race?")),
    () => race((edit link) => stall(edit link, "", "0:05.")),
    () => race((edit link) => crawl(edit link)),
  )
}
