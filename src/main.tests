// These tests run the real main on a fake terminal. Time is simulated, so waiting takes no time.
import sim
import sockets { FakeSignals }
import system { FakeEnv, FakeLog, FakeStdin, FakeStdout }
import tasks
import unix { FakeTerminal }
import extra/tui { Color, Frame, Run, Style }
import ./basin
import ./picture

with Env = FakeEnv.new(),
  Log = FakeLog.new(),
  Signals = FakeSignals.new(),
  Stdin = FakeStdin { input: [], stays_open: true },
  Stdout, Console = FakeStdout.new(),
  Terminal = FakeTerminal.new()

test "Q and then Y quits a race, as does Q in a pause, and the terminal is put back" {
  // If the q were lost, the program would rightly keep running.
  run_as_written()
  Stdin.after(1s, "\r")
  Stdin.after(each(2s, 4200ms), each("qy", "QY", " q"))
  expect main() == 0 and Terminal.mode is :normal
  expect Stdout.out.contains("Drops")
}

test "Esc pauses, even if a steering key comes right behind it" {
  run_as_written()  // If the q were lost, the program would rightly keep running.
  Stdin.after(1s, "\r")
  Stdin.after(4200ms, "\x1b")
  Stdin.after(4220ms, each("a", "D", "\x1b[D", "\x1b[C"))
  Stdin.after(4500ms, "q")
  expect main() == 0 and Stdout.out.contains("Paused")
}

test "Ctrl-C quits at once, and isn't a success" {
  run_as_written()
  Stdin.after(500ms, each("1", "\r", "\r ", "\rq"))
  Stdin.after(1s, "\x03")
  expect main() == 130
}

test "the terminal is put back after SIGTERM" {
  run_as_written()  // If the signal were lost, the program would rightly keep running.
  Signals.after(1s, :term)
  _ = main()
  expect Terminal.mode is :normal and Signals.exit_signal == :term
}

test "it says so if there's no terminal" {
  Terminal.attached = false
  expect main() == 1 and Log.lines.any(line => line.contains("can't use the terminal"))
}

// All that's drawn until the countdown, when the boats stand in their lanes.
fn drawn_with_seed(seed: Str) -> List<u8> {
  Env.arguments = ["--seed", seed]
  from = Stdout.out.size
  Stdin.after(1s, "\r")
  Stdin.after(2s, "qy")
  expect main() == 0
  copy Stdout.out[from..]
}

test "the same seed draws the same lanes" {
  run_as_written()  // If the q were lost, the program would rightly keep running.
  expect drawn_with_seed("3") == drawn_with_seed("3")
  expect drawn_with_seed("3") != drawn_with_seed("4")
}

test "a seed that isn't a whole number below 2^32 is refused in one line" {
  run_as_written()  // If the message were lost, there would be nothing to check.
  Env.arguments = ["--seed", each("x", "-1", "4294967296")]
  expect main() == 2 and Stdout.out.is_empty()
  expect Log.lines.size == 1 and Log.lines[0].lines().size == 1 and Log.lines[0].contains("--seed")
}

test "the largest seed starts a race, and another after it" {
  set_up(full_color)
  Env.arguments = ["--seed", "4294967295"]
  for (time, keys) in [(1s, "\r"), (2500ms, " "), (3s, "r")] { Stdin.after(time, keys) }
  screens = screens_at([1500ms, 2400ms, 2900ms, 3500ms])
  for at, shown in ["Ready... 3", "Ready... 2", "Paused", "Ready... 3"] {
    expect screens[at].text().contains(shown)
  }
}

// Starts the program with `--seed 3`, and with just these variables in its environment.
fn set_up(variables: [(Text, Text)]) {
  run_as_written()  // If a key were lost, the program would rightly keep running.
  Env.arguments = ["--seed", "3"]
  for (name, value) in variables { Env.vars[name] = value }
}

// Runs main, and returns what the terminal shows at each of these times. Ctrl-C then ends it.
fn screens_at(times: [Duration]) -> List<Frame> {
  Stdin.after(times[times.size - 1] + 10ms, "\x03")
  (screens, status) = tasks.all(() => watch(times), () => main())
  expect status == 130
  screens
}

fn watch(times: [Duration]) -> List<Frame> {
  var pane = tui.Pane.new(80, 24, 0), screens = List<Frame>(), shown = 0
  start = Clock.monotonic()
  for time in times {
    _ = tasks.sleep(start + time - Clock.monotonic())
    pane.resize(Terminal.columns, Terminal.rows)
    _ = pane.push(Stdout.out[shown..])
    shown = Stdout.out.size
    screens.push(pane.frame(0))
  }

  screens
}

const full_color: List<(Text, Text)> = [("TERM", "xterm-256color"), ("COLORTERM", "truecolor")]
const of_256_colors: List<(Text, Text)> = [("TERM", "xterm-256color")]
const of_16_colors: List<(Text, Text)> = [("TERM", "xterm")]
const no_color: List<(Text, Text)> = full_color + [("NO_COLOR", "1")]

fn basin_text(screen: Frame) -> Text { screen.text().lines()[1..22].join("\n") }

test "a terminal without colors gets the film in six marks, and the faintest soap shows" {
  set_time_limit(120s)
  set_up(each(no_color, of_16_colors))
  Stdin.after(1s, "\r")
  [title, racing] = screens_at([500ms, 14025ms]) else panic("a screen is missing")
  expect title.text().contains("clean  ..::░░░▒▒▒▒▓▓▓▓ soapy")

  drawn = basin_text(racing)
  expect racing.text().contains("0:10.00") and not drawn.contains("▀")
  expect drawn.count("#") > 100 and drawn.count("░") > 10
  expect drawn.count(" .") > 5 and drawn.count(". ") > 5
}

test "a terminal of 256 colors or more gets the picture in color" {
  set_time_limit(120s)
  set_up(each(of_256_colors, full_color))
  Stdin.after(1s, "\r")
  racing = screens_at([14025ms])[0]
  drawn = basin_text(racing)
  expect racing.text().contains("0:10.00") and drawn.count("▀") > 100
  for mark in ["#", ".", ":", "░", "▒", "▓"] { expect not drawn.contains(mark) }
}

// A race from `--seed 3` in color, against ruthless rivals, in which the player never steers. With
// Enter at 1s and no pause, this is when its clock shows 0:30.05.
const half_a_minute_in = 34075ms

// Whether the screen has that race's clock and the rivals' drops at that point.
fn shows_seed_3_race(screen: Frame) -> Bool {
  ["0:30.05", "Ruby  54", "Moss  66", "Gold  77"].all(shown => screen.text().contains(shown))
}

test "a seed gives the same race with 256 colors as in full color" {
  set_time_limit(120s)
  set_up(each(of_256_colors, full_color))
  Stdin.after(1s, "3\r")
  expect shows_seed_3_race(screens_at([half_a_minute_in])[0])
}

test "screen with 256 colors gets all 16 shades, and the same race from a seed as xterm does" {
  set_time_limit(120s)
  set_up([("TERM", each("screen-256color", "screen.xterm-256color"))])
  if each(false, true) { Env.vars["COLORTERM"] = "truecolor" }
  Stdin.after(1s, "3\r")
  screen = screens_at([half_a_minute_in])[0]
  expect Set.of(key_colors(screen)).size == 16 and shows_seed_3_race(screen)
}

test "a regatta's first heat is the single race of the same seed, and only it names a heat" {
  set_time_limit(120s)
  set_up(full_color)
  keys = each("m3\r", "3\r")
  Stdin.after(1s, keys)
  screen = screens_at([half_a_minute_in])[0]
  text = screen.text()
  expect shows_seed_3_race(screen)
  expect if keys == "3\r" { not text.contains("Heat") } else { text.contains("Heat 1/4") }
}

test "without colors, the same seed gives a race of its own" {
  set_time_limit(120s)
  set_up(no_color)
  Stdin.after(1s, "3\r")
  text = screens_at([half_a_minute_in])[0].text()
  for shown in ["0:30.05", "Ruby  51", "Moss  59", "Gold  79"] { expect text.contains(shown) }
  expect text.lines()[0].trim_end().ends_with(" 5 to spare")
}

test "the example in README.md runs as it says" {
  set_up(no_color)
  for (time, keys) in [(1s, "3\r"), (4200ms, "a"), (4700ms, "d"), (5500ms, "q")] {
    Stdin.after(time, keys)
  }

  [countdown, racing, asking] =
    screens_at([1500ms, 5s, 6s]).map(screen => screen.text()) else panic("a screen is missing")
  for shown in ["Ready... 3", "You >   Y →|", "1st You  120     2nd Gold 120     3rd Moss 120"] {
    expect countdown.contains(shown)
  }

  expect racing.contains("Drops 118") and asking.contains("Quit this race?")
}

test "Enter carries on from a pause, and the race is as if there had been none" {
  set_time_limit(120s)
  set_up(full_color)
  for (time, keys) in [(1s, each("3\r", "m3\r")), (9025ms, " "), (11025ms, "\r")] {
    Stdin.after(time, keys)
  }

  // The next tick is a whole twentieth of a second after Enter, so the pause costs 25 ms more.
  [paused, later] = screens_at([11s, half_a_minute_in + 2025ms]) else panic("a screen is missing")
  expect paused.text().contains("Paused") and paused.text().contains("0:05.00")
  expect shows_seed_3_race(later)
}

test "resizing the terminal doesn't change the race" {
  set_time_limit(120s)
  set_up(full_color)
  Stdin.after(1s, "3\r")
  for (time, columns, rows) in [(9s, 40, 12), (14s, 120, 40), (19s, 80, 24)] {
    Terminal.after(time, columns, rows)
  }

  screens = screens_at([13s, 18s, half_a_minute_in])
  for at, last_row in [11, 39, 23] {
    expect screens[at].text().lines()[last_row].contains("Q quit")
  }

  expect shows_seed_3_race(screens[2])
}

test "Alt+R restarts a single race without asking, and only pauses a regatta" {
  set_time_limit(120s)
  set_up(full_color)
  (start, expected) = each(("3\r", ["Ready... 3", "0:00.00"]), ("m3\r", ["Paused", "0:05.00"]))
  Stdin.after(1s, start)
  Stdin.after(9025ms, "\x1br")
  text = screens_at([9500ms])[0].text()
  expect expected.all(shown => text.contains(shown)) and not text.contains("?")
}

test "in a regatta, Q in a pause asks, as does Alt+Q, and Y then exits with 0" {
  set_up(full_color)
  Stdin.after(1s, "m\r")
  Stdin.after(2s, each(" rqq", "\x1bq"))
  Stdin.after(3s, "y")
  expect main() == 0 and Terminal.mode is :normal and Stdout.out.contains("Quit this regatta?")
}

test "the race after T is the first race of the next seed, however often T is pressed" {
  set_time_limit(120s)
  set_up(full_color)
  if each(false, true) {
    Env.arguments = ["--seed", "4"]
    Stdin.after(17s, "3\r")
  } else {
    for (time, keys) in [(1s, "3\r"), (14s, " "), (15s, "t"), (16s, "tt"), (17s, "\r")] {
      Stdin.after(time, keys)
    }
  }

  text = screens_at([50075ms])[0].text()
  for shown in ["0:30.05", "Gold  66", "Moss  75", "Ruby  72", "You  120"] {
    expect text.contains(shown)
  }
}

test "T does nothing in a countdown, in a race or at the question" {
  set_time_limit(120s)
  set_up(full_color)
  for (time, keys) in [(1s, "3\r"), (2020ms, "t"), (9020ms, "T"), (12s, "qtn")] {
    Stdin.after(time, keys)
  }

  expect shows_seed_3_race(screens_at([half_a_minute_in])[0])
}

// Each character of a row, with its style.
fn characters(runs: [Run]) -> List<(Char, Style)> {
  runs.flat_map(run => run.text.char_list().map(mark => (mark, run.style)))
}

// The colors between "clean" and "soapy" on the bottom line.
fn key_colors(screen: Frame) -> List<Color> {
  characters(screen.runs()[23]).map(((_, style)) => style.background).filter(it => it is not :usual)
}

type Picture = marks | of_256 | full

// Which picture the key to the film shows. One in color has to have all 16 shades.
fn picture_on(screen: Frame) -> Picture {
  if screen.text().contains("clean  ..::░░░▒▒▒▒▓▓▓▓ soapy") { return :marks }
  key = key_colors(screen)
  expect Set.of(key).size == 16
  if key.all(color => color is :rgb(_, _, _)) { :full } else { :of_256 }
}

// Each TERM, with its picture by itself, with COLORTERM=truecolor, and with that and TMUX.
const pictures: List<(Text, [Picture; 3])> = [
  ("xterm-256color", [:of_256, :full, :full]),
  ("tmux-256color", [:of_256, :full, :full]),
  ("rxvt-unicode-256color", [:of_256, :full, :full]),
  ("screen-256color", [:of_256, :of_256, :full]),
  ("screen.xterm-256color", [:of_256, :of_256, :full]),
  ("screen.putty-256color", [:of_256, :of_256, :full]),
  ("screen-bce.vte-256color", [:of_256, :of_256, :full]),
  ("screen-256color-bce", [:marks, :marks, :full]),
  ("screen-16color", [:marks, :marks, :full]),
  ("screen", [:marks, :marks, :full]),
  ("xterm", [:marks, :full, :full]),
  ("linux", [:marks, :full, :full]),
]

test "each kind of terminal gets its picture, and any gets marks if NO_COLOR isn't empty" {
  set_time_limit(120s)
  (term, expected) = each(pictures)
  (extras, no_colors) = (each(0..3), each<Text?>(none, "", "1"))
  set_up([("TERM", term)])
  if extras >= 1 { Env.vars["COLORTERM"] = "truecolor" }
  if extras == 2 { Env.vars["TMUX"] = "session" }
  if no_colors is some(value) { Env.vars["NO_COLOR"] = value }
  expect picture_on(screens_at([500ms])[0])
    == if no_colors == "1" { :marks } else { expected[extras] }
}

test "with 256 colors, the key lightens in 16 steps from dark blue to pink" {
  set_up(of_256_colors)
  key = key_colors(screens_at([500ms])[0])
  expect key.size == 16 and Set.of(key).size == 16

  levels = key.map(color => picture.rgb_of(color))
  expect levels.map(((red, green, blue)) => 30 * red + 59 * green + 11 * blue).is_sorted()
  expect levels[0] is (0, 0, 95 | 135) and levels[15] is (255, 135 | 175, 175 | 215)

  // None is green or grey.
  for (_, green, blue) in levels { expect green < blue }
}

test "with 256 colors, open water has the key's color for the shade that the rivals see" {
  set_time_limit(120s)
  set_up(of_256_colors)
  Stdin.after(1s, "\r")
  screens = screens_at([500ms, 14025ms])
  (key, pixels) = (key_colors(screens[0]), picture.pixels_of(screens[1]))
  expect key_colors(screens[1]) == key

  var same_race = App(3, :color_256)
  same_race.obey(:confirm)
  while same_race.heat.race.ticks < 200 { same_race.tick() }
  seen = same_race.heat.film()
  open = basin.centers.filter(point => not picture.may_be_covered(same_race, point))
  expect Set.of(open.map(point => seen.shade_at(point))).size >= 10
  for point in open {
    color = pixels[point.y.to_int_clamped() + 3][point.x.to_int_clamped()]
    expect color == key[seen.shade_at(point)]
  }
}

// A terminal that's slow from a moment on: each of its next writes takes one of the delays.
shared type SlowOutput { from: MonotonicTime, delays: List<Duration> }

shared port Delays = SlowOutput { next }

fn SlowOutput.next(edit self, now: MonotonicTime) -> Duration {
  if now < @from { 0s } else { @delays.pop() else 0s }
}

type Sluggish {}

Sluggish is Stdout {
  forward write, flush

  fn write_unbuffered(self, data: [u8], more_ms: Int) -> Stdout.write_unbuffered {
    _ = tasks.sleep(Delays.next(Clock.monotonic()))
    Stdout.write_unbuffered(data, more_ms)
  }
}

fn run_lagging(from: MonotonicTime, take delays: List<Duration>) -> u8 {
  with Delays = SlowOutput { from, delays }, Stdout = Sluggish {} { main() }
}

// The clock of each frame that the terminal has taken, in ticks. None may have reached a minute.
fn clocks_shown() -> List<Int> {
  tops = Stdout.out.utf8_lossy().split_text("   Drops").list()
  tops[..tops.size - 1].map(top => {
    hundredths = top.last_bytes(5).replace(".", "").to_int() else panic("there's no clock")
    hundredths / 5
  })
}

fn last_clock_at(time: MonotonicTime) -> Int {
  _ = tasks.sleep(time - Clock.monotonic())
  clocks_shown().last() else panic("nothing was drawn")
}

type Tenths = Int where 0 <= it <= 25
type Interruption = no_key | pause | quit

test "however the terminal lags, the race waits for it" (
  lags: [Tenths; 3],
  key: Interruption,
  key_after: Tenths,
) {
  set_time_limit(120s)
  set_up(full_color)
  Terminal.rows = 4  // This keeps the frames cheap.

  // Otherwise a key that's already waiting takes 2 ms to read, and so loses to every overdue timer.
  // A real terminal hands it over at once, which test/slow_terminal.stet checks.
  sim.set_max_delay(0ms)

  (start, lags_from) = (Clock.monotonic(), 4210ms)
  (key_at, end) = (lags_from + 100ms * key_after, lags_from + 100ms * lags.sum() + 3s)
  Stdin.after(1s, "\r")
  if key is not :no_key {
    Stdin.after(key_at, if key is :pause { " " } else { "q" })
  }

  Stdin.after(end + 10ms, "\x03")

  (seen, status) = tasks.all(
    () => [key_at, end - 400ms, end].map(time => last_clock_at(start + time)),
    () => run_lagging(start + lags_from, lags.map(lag => 100ms * lag)),
  )
  expect status == 130

  // Every tick is shown, so none passes unseen, and none is made up for afterward.
  clocks = clocks_shown()
  for at in 1..clocks.size { expect 0 <= clocks[at] - clocks[at - 1] <= 1 }

  if key is :no_key {
    expect seen[2] - seen[1] == 8
  } else {
    // One frame may have been on its way when the key was pressed, and one tick due.
    expect seen[2] <= seen[0] + 2
    expect Stdout.out.contains(if key is :pause { "Paused" } else { "Quit this race?" })
  }
}
