import ./points
import ./water

fn wait(edit app: App, seconds: Int) {
  for _ in 0..seconds * race.ticks_per_second { app.tick() }
}

fn racing() -> App {
  var app = App(1)
  app.obey(:confirm)
  wait(edit app, 3)
  app
}

// The player holds a key down until the boat is out of the race.
pub fn squander(edit app: App) {
  while app.phase is :countdown(_) | :racing {
    app.obey(:drop(:right))
    app.tick()
  }
}

fn squandered(take app: App) -> App {
  squander(edit app)
  app
}

pub fn stranded() -> App { squandered(racing()) }

test "nobody can start before the countdown ends" {
  var app = App(1)
  app.obey(:confirm)
  app.obey(:drop(:left))
  wait(edit app, 3)
  expect app.phase is :racing and app.heat.race.ticks == 0
  wait(edit app, 1)
  expect app.heat.own_boat().drops_left == race.drops_per_boat and app.heat.race.surface.drops > 0
}

test "a pause stops the race, and takes no drops" {
  var app = racing()
  app.obey(:pause)
  app.obey(:drop(:left))
  wait(edit app, 5)
  expect app.heat.race.ticks == 0
  app.obey(:pause)
  wait(edit app, 1)
  expect app.heat.race.ticks == 20 and app.heat.own_boat().drops_left == race.drops_per_boat
}

test "a race can't be thrown away, or its level changed, by one stray key" {
  var app = racing()
  app.obey(each(:restart, :confirm, :choose(:ruthless)))
  expect app.phase is :racing and app.level == :gentle
}

test "the rivals finish behind the results, and the next race starts on clean water" {
  var app = stranded()
  expect app.phase is :results and app.is_running()
  wait(edit app, 200)
  expect not app.is_running() and app.heat.race.standings().last() == heat.player

  app.obey(:choose(:keen))
  app.obey(:confirm)
  expect app.phase is :countdown(_) and app.level == :keen and app.heat.race.surface.soap.sum() == 0
}

// Whether the next ten seconds of the app's race, after its countdown, are those of `expected`.
pub fn races_like(edit app: App, take expected: Heat) -> Bool {
  wait(edit app, 13)
  for _ in 0..10 * race.ticks_per_second { expected.tick() }
  app.heat.race.boats == expected.race.boats
}

test "the chosen level reaches the race, and each race has a new draw" {
  var app = App(1)
  level = each(Level.all)
  app.obey(:choose(level))
  app.obey(:confirm)
  expect races_like(edit app, Heat(1, level))

  app.obey(:pause)
  app.obey(:restart)
  expect races_like(edit app, Heat(2, level))
}

// A race that's under way in the given heat.
pub fn racing_in(take under_way: Heat) -> App { App { heat: under_way, phase: :racing, seed: 0 } }

// The same, as the first heat of a regatta.
pub fn racing_in_regatta(take under_way: Heat) -> App {
  App { ..racing_in(under_way), regatta: Regatta() }
}

// The first countdown of a regatta against ruthless rivals.
pub fn new_regatta(look: Look = :full_color) -> App {
  var app = App(3, look)
  for command in [Command.switch_format, :choose(:ruthless), :confirm] { app.obey(command) }
  app
}

// A regatta at the table after these heats.
pub fn after_heats(heats: [race.Race], look: Look = :full_color) -> App {
  var record = Regatta()
  for earlier in heats[..heats.size - 1] { record.move_on_from(earlier) }
  latest = heat.heat_of(heats[heats.size - 1], look)
  App { ..new_regatta(look), heat: latest, regatta: record, phase: :results }
}

// A moment of each kind in a regatta. It's held if a pause or a box of results is up.
pub table RegattaMoment  | is_held: Bool {
  first_countdown        | false
  first_countdown_paused | true
  first_heat_racing      | false
  out_of_first_heat      | true
  table_after_first_heat | true
  table_after_third_heat | true
  last_countdown_paused  | true
  last_heat_paused       | true
  out_of_last_heat       | true
  final_table            | true
}

pub fn unfinished_moments() -> List<RegattaMoment> {
  RegattaMoment.all.filter(moment => moment is not :final_table)
}

// The rivals are still racing at the moments when the player is out.
pub fn regatta_at(moment: RegattaMoment) -> App {
  match moment {
    :first_countdown => new_regatta()
    :first_countdown_paused => obeyed(new_regatta(), :pause)
    :first_heat_racing => after_go(new_regatta())
    :out_of_first_heat => squandered(new_regatta())
    :table_after_first_heat => after_heats(points.close_regatta()[..1])
    :table_after_third_heat => after_heats(points.close_regatta()[..3])
    :last_countdown_paused => obeyed(last_countdown(), :pause)
    :last_heat_paused => obeyed(after_go(last_countdown()), :pause)
    :out_of_last_heat => squandered(last_countdown())
    :final_table => after_heats(points.close_regatta())
  }
}

fn last_countdown() -> App { obeyed(regatta_at(:table_after_third_heat), :confirm) }

// A second into the race that's counting down.
fn after_go(take app: App) -> App {
  wait(edit app, 4)
  app
}

test "the first heat is the very race that a single race would have been" {
  var app = new_regatta()
  expect app.regatta?.heat_number() == 1 and races_like(edit app, Heat(3, :ruthless))
}

test "through a regatta, skipping and lingering change nothing, and no soap is lost" {
  set_time_limit(120s)
  var hasty = new_regatta(), patient = new_regatta(), dropped = 0
  for number in 1..=4 {
    squander(edit hasty)
    squander(edit patient)
    expect hasty.regatta?.ended_heats(hasty.heat.race).size == number - 1

    hasty.obey(:confirm)
    wait(edit patient, 5)
    patient.obey(:quit)
    wait(edit patient, 60)
    patient.obey(:no)
    wait(edit patient, 400)

    ended = hasty.heat.race
    expect ended.is_over() and ended == patient.heat.race and hasty.regatta == patient.regatta
    expect hasty.regatta?.ended_heats(ended).size == number and hasty.can_choose() == (number == 4)
    dropped += ended.boats.sum(boat => 120 - boat.drops_left)
    expect ended.surface.soap.sum() + ended.surface.drained == dropped * water.soap_per_drop

    hasty.obey(:confirm)
    patient.obey(:confirm)
    if number == 4 { patient.obey(:yes) }
    wait(edit patient, 3)
    expect patient.phase is :racing and patient.heat.race.ticks == 0
    expect patient.heat.race.surface == if number < 4 { ended.surface } else { water.Water.new() }
  }
}

test "until its final table, a regatta can't be restarted or changed" {
  set_time_limit(120s)
  var app = regatta_at(each(unfinished_moments()))
  before = copy app
  for command in [Command.restart, :switch_format, :choose(:gentle)] { app.obey(command) }
  expect app.level == :ruthless and app.format == :regatta and app.phase == before.phase
  expect app.heat.race == before.heat.race and app.regatta == before.regatta
}

test "the final table leads to what's chosen there, with a new draw and on clean water" {
  var app = regatta_at(:final_table)
  is_switched = each(false, true)
  if is_switched { app.obey(:switch_format) }
  app.obey(:choose(:keen))
  expect not quits_on(app, :quit)

  app.obey(:confirm)
  expect app.obey(:yes) is :play_on
  expect app.regatta == if is_switched { none } else { Regatta() }
  expect races_like(edit app, Heat(4, :keen))
}

test "a regatta can be chosen at a single race's results, where Q still quits at once" {
  var app = stranded()
  app.obey(:switch_format)
  expect app.regatta is none and quits_on(app, :quit)
  app.obey(:confirm)
  expect app.regatta == Regatta() and app.heat.race.surface.drops == 0
}

type Move = command(Command) | squander_drops | wait_a_second

test "short of a yes, a regatta only moves on, and keeps its heats" (moves: [Move; 16]) {
  set_time_limit(120s)
  var app = after_heats(points.close_regatta()[..each(1..4)]), was_asked_by_t = false
  for move in moves {
    record = app.regatta else panic("the regatta is gone")
    if record.is_over(app.heat.race) { return }
    scored = record.ended_heats(app.heat.race)
    match move {
      :command(command) => {
        is_yes = app.is_asking() and command is :yes
        if not app.is_asking() { was_asked_by_t = command is :go_to_title }
        expect (app.obey(command) is :quit) == (is_yes and not was_asked_by_t)
        if is_yes and was_asked_by_t {
          expect app.phase is :title and app.regatta is none
          return
        }
      }
      :squander_drops => if not app.is_asking() { squander(edit app) }
      :wait_a_second => wait(edit app, 1)
    }

    now = app.regatta?.ended_heats(app.heat.race) else panic("the regatta is gone")
    expect scored.size <= now.size <= scored.size + 1 and now[..scored.size] == scored
    expect app.level == :ruthless
  }
}
