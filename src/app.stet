// The state of the game, and what the player can do to it. This knows nothing about the screen.
//
// Each rule about commands is a `proof fn`, beside the code that it's about. It speaks of the whole
// of `obey`, through `obeyed`, so that it also catches a command that's sent to the wrong place.
import ./film { Look }
import ./heat { Heat }
import ./hull { Side }
import ./pilot { Level }
import ./race
import ./regatta { Regatta }
import ./water

part app/starting, app/heats, app/leaving

const countdown_ticks = 3 * race.ticks_per_second

pub type Phase =
  | title
  | countdown(ticks_left: Size)
  | racing
  | paused(countdown_left: Size?)  // This is none once the race has started.
  | results                        // The rivals race on behind these, until they're done too.

pub table Format | title: Str {
  single_race    | "single race"
  regatta        | "regatta"
}

pub type Command =
  | drop(Side)
  | choose(Level)
  | switch_format
  | confirm
  | pause
  | restart
  | go_to_title
  | quit
  | yes
  | no

// Whether the program ends after a command.
pub type Outcome = play_on | quit

pub type App {
  pub readonly heat: Heat,
  pub readonly regatta: Regatta? = none,  // The one that the heat is part of.
  pub readonly phase: Phase = :title,
  // A question holds everything else as it was, so a no has nothing to restore.
  pub readonly question: Question? = none,
  // What the player has chosen for the next start.
  pub readonly level: Level = :gentle,
  pub readonly format: Format = :single_race,
  seed: Int,
}
  // The player is never left to watch: the results are up just when their boat is finished or out.
  claim (@phase is :results) == (@heat.race.boats[heat.player].status is not :racing)
  claim if @is_asking() { @needs_yes_to_quit() }
  claim if @question is some(:quit_to_title) { @phase is :paused(_) | :results }
  claim if @question is some(:leave_table) { @is_at_final_table() }
  // However the title was reached, nothing is left there of an earlier race.
  claim if @phase is :title { @regatta is none and @is_fresh() }
  // All the soap that was dropped, in this heat or an earlier one, is on the water or has drained.
  claim @heat.race.surface.soap.sum() + @heat.race.surface.drained
    == (@drops_in_earlier_heats() + @heat.race.drops_spent()) * water.soap_per_drop

spec fn App.drops_in_earlier_heats(self) -> Int {
  if @regatta is some(regatta) { regatta.earlier.sum(ended => ended.drops_spent()) } else { 0 }
}

// Whether the water is clean, the clock is at zero, nobody has spent a drop and no key is waiting.
spec fn App.is_fresh(self) -> Bool {
  @heat.race.surface.soap.sum() == 0
    and @heat.race.ticks == 0
    and not @heat.has_key_waiting()
    and every boat in @heat.race.boats { boat.drops_left == 120 }
}

pub fn App.new(seed: Int, look: Look = :full_color) -> App {
  App { heat: Heat(seed, :gentle, look), seed }
}

pub fn App.obey(edit self, command: Command) -> ignorable Outcome {
  if @question is some(asked) { return @answer(asked, command) }
  match command {
    :drop(side) => if @phase is :racing { @heat.ask_for_drop(side) }
    :choose(level) => if @can_choose() { @level = level }
    :switch_format => if @can_choose() { @format = other_than(@format) }
    :confirm => @confirm()
    :pause => @toggle_pause()
    :restart => if @phase is :paused(_) and @regatta is none { @start() }
    :go_to_title => @try_to_go_to_title()
    :quit => return @try_to_quit()
    :yes | :no => {}
  }

  :play_on
}

// The next two functions are only for the claims and the tests.
fn obeyed(take app: App, command: Command) -> App {
  app.obey(command)
  app
}

fn quits_on(take app: App, command: Command) -> Bool { app.obey(command) is :quit }

// Only a drop in mid-race, a new race or heat, a skipped wait or the title touches the heat.
pub proof fn other_commands_leave_the_heat_alone(app: App, command: Command) {
  spec after = obeyed(app, command)
  claim identical(after.heat, app.heat)
    or (app.phase is :racing and command is :drop(_) and identical(after.heat.race, app.heat.race))
    or (app.phase is :title | :results and command is :confirm)
    or (app.phase is :paused(_) and command is :restart and app.regatta is none)
    or app.goes_to_title_on(command)
    or app.leaves_table_on(command)
}

// Enter does what the open box offers.
fn App.confirm(edit self) {
  proved require not @is_asking()

  match @phase {
    :title => @start()
    :countdown(_) | :racing => {}
    :paused(_) => @toggle_pause()
    :results => if @regatta is none { @start() } else { @go_on_with_regatta() }
  }
}

fn App.toggle_pause(edit self) {
  proved require not @is_asking()

  match @phase {
    :countdown(left) => @phase = :paused(left)
    :racing => @phase = :paused(none)
    :paused(some(left)) => @phase = :countdown(left)
    :paused(none) => @phase = :racing
    :title | :results => {}
  }
}

// Until the player's race is over, a pause or Q always stops it.
pub proof fn the_clock_can_always_be_stopped(app: App, command: Command) {
  claim if command is :pause | :quit and app.is_running() and app.phase is not :results {
    not obeyed(app, command).is_running()
  }
}

// Whether time passes.
pub fn App.is_running(self) -> Bool {
  if @is_asking() { return false }
  match @phase {
    :title | :paused(_) => false
    :countdown(_) | :racing => true
    :results => not @heat.race.is_over()
  }
}

pub fn App.tick(edit self) {
  claim if old @question is not none or not (old self).is_running() { identical(self, old self) }
  claim if old @phase is :title | :countdown(_) | :paused(_) { identical(@heat, old @heat) }
  claim if old @phase is :racing and old @question is none {
    @heat.race.ticks == old @heat.race.ticks + 1
  }

  claim if (old self).needs_yes_to_quit() {
    @needs_yes_to_quit() or @heat.own_boat().status is not :racing
  }

  // Waiting only lets the rivals race on. Once they're done, lingering changes nothing at all.
  claim identical(@regatta, old @regatta)
  claim if old @heat.race.is_over() {
    identical(self, old self)
  } else if old @phase is :results and old @question is none {
    identical(@heat, heat.ticked(old @heat))
  }

  if not @is_running() { return }
  if @phase is :countdown(left) {
    @phase = if left > 1 { :countdown(left - 1) } else { :racing }
    return
  }

  @heat.tick()
  if @heat.own_boat().status is not :racing { @phase = :results }
}
