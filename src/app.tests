fn wait(edit app: App, seconds: Int) {
  for _ in 0..seconds * race.ticks_per_second { app.tick() }
}

fn racing() -> App {
  var app = App(1)
  app.obey(:confirm)
  wait(edit app, 3)
  app
}

// The player holds a key down until the boat is out of the race.
pub fn stranded() -> App {
  var app = racing()
  while app.phase is :racing {
    app.obey(:drop(:right))
    app.tick()
  }

  app
}

test "nobody can start before the countdown ends" {
  var app = App(1)
  app.obey(:confirm)
  app.obey(:drop(:left))
  wait(edit app, 3)
  expect app.phase is :racing and app.heat.race.ticks == 0
  wait(edit app, 1)
  expect app.heat.own_boat().drops_left == race.drops_per_boat and app.heat.race.surface.drops > 0
}

test "a pause stops the race, and takes no drops" {
  var app = racing()
  app.obey(:pause)
  app.obey(:drop(:left))
  wait(edit app, 5)
  expect app.heat.race.ticks == 0
  app.obey(:pause)
  wait(edit app, 1)
  expect app.heat.race.ticks == 20 and app.heat.own_boat().drops_left == race.drops_per_boat
}

test "a race can't be thrown away, or its level changed, by one stray key" {
  var app = racing()
  app.obey(each(:restart, :confirm, :choose(:ruthless)))
  expect app.phase is :racing and app.level == :gentle
}

test "the rivals finish behind the results, and the next race starts on clean water" {
  var app = stranded()
  expect app.phase is :results and app.is_running()
  wait(edit app, 200)
  expect not app.is_running() and app.heat.race.standings().last() == heat.player

  app.obey(:choose(:keen))
  app.obey(:confirm)
  expect app.phase is :countdown(_) and app.level == :keen and app.heat.race.surface.soap.sum() == 0
}

// Whether the next ten seconds of the app's race, after its countdown, are those of `expected`.
fn races_like(edit app: App, take expected: Heat) -> Bool {
  wait(edit app, 13)
  for _ in 0..10 * race.ticks_per_second { expected.tick() }
  app.heat.race.boats == expected.race.boats
}

test "the chosen level reaches the race, and each race has a new draw" {
  var app = App(1)
  level = each(Level.all)
  app.obey(:choose(level))
  app.obey(:confirm)
  expect races_like(edit app, Heat(1, level))

  app.obey(:pause)
  app.obey(:restart)
  expect races_like(edit app, Heat(2, level))
}

// A race that's under way in the given heat.
pub fn racing_in(take under_way: Heat) -> App { App { heat: under_way, phase: :racing, seed: 0 } }
