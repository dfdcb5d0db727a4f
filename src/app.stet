// The state of the game, and what the player can do to it. This knows nothing about the screen.
import ./film { Look }
import ./heat { Heat }
import ./hull { Side }
import ./pilot { Level }
import ./race
import ./regatta { Regatta, Stage }
import ./water

const countdown_ticks = 3 * race.ticks_per_second

pub type Phase =
  | title
  | countdown(ticks_left: Size)
  | racing
  | paused(countdown_left: Size?)  // This is none once the race has started.
  | results                        // The rivals race on behind these, until they're done too.

pub table Format | title: Str {
  single_race    | "single race"
  regatta        | "regatta"
}

pub type Command =
  | drop(Side)
  | choose(Level)
  | switch_format
  | confirm
  | pause
  | restart
  | go_to_title
  | quit
  | yes
  | no

// What the player is asked before a key takes them away from a race or a regatta.
pub type Question = quit_program | quit_to_title | leave_table

// Whether the program ends after a command.
pub type Outcome = play_on | quit

pub type App {
  pub readonly heat: Heat,
  pub readonly regatta: Regatta? = none,  // The one that the heat is part of.
  pub readonly phase: Phase = :title,
  // A question holds everything else as it was, so a no has nothing to restore.
  pub readonly question: Question? = none,
  // What the player has chosen for the next start.
  pub readonly level: Level = :gentle,
  pub readonly format: Format = :single_race,
  seed: Int,
}
  // The player is never left to watch: the results are up just when their boat is finished or out.
  claim (@phase is :results) == (@heat.race.boats[heat.player].status is not :racing)
  claim if @is_asking() { @needs_yes_to_quit() }
  claim if @question is some(:quit_to_title) { @phase is :paused(_) | :results }
  claim if @question is some(:leave_table) { @is_at_final_table() }
  // However the title was reached, nothing is left there of an earlier race.
  claim if @phase is :title { @regatta is none and @is_fresh() }
  // All the soap that was dropped, in this heat or an earlier one, is on the water or has drained.
  claim @heat.race.surface.soap.sum() + @heat.race.surface.drained
    == (@drops_in_earlier_heats() + @heat.race.drops_spent()) * water.soap_per_drop

spec fn App.drops_in_earlier_heats(self) -> Int {
  if @regatta is some(regatta) { regatta.earlier.sum(ended => ended.drops_spent()) } else { 0 }
}

// Whether the water is clean, the clock is at zero, nobody has spent a drop and no key is waiting.
spec fn App.is_fresh(self) -> Bool {
  @heat.race.surface.soap.sum() == 0
    and @heat.race.ticks == 0
    and not @heat.has_key_waiting()
    and every boat in @heat.race.boats { boat.drops_left == 120 }
}

// Whether all four heats of a regatta have ended.
spec fn App.is_at_final_table(self) -> Bool {
  @regatta is some(regatta) and regatta.earlier.size == 3 and @heat.race.is_over()
}

// T works in a pause or at the results. In an unfinished regatta, it takes a yes as well.
spec fn App.goes_to_title_on(self, command: Command) -> Bool {
  if @question is some(question) { return question is :quit_to_title and command is :yes }
  command is :go_to_title
    and @phase is :paused(_) | :results
    and (@regatta is none or @is_at_final_table())
}

// Whether this is the yes that leaves the final table for the next start.
spec fn App.leaves_table_on(self, command: Command) -> Bool {
  @question is some(:leave_table) and command is :yes
}

pub fn App.new(seed: Int, look: Look = :full_color) -> App {
  App { heat: Heat(seed, :gentle, look), seed }
}

pub fn App.obey(edit self, command: Command) -> ignorable Outcome {
  // Only a drop in mid-race, a new race or heat, a skipped wait or the title touches the heat.
  claim identical(@heat, old @heat)
    or (old @phase is :racing and command is :drop(_) and identical(@heat.race, old @heat.race))
    or (old @phase is :title | :results and command is :confirm)
    or (old @phase is :paused(_) and command is :restart and old @regatta is none)
    or (old self).goes_to_title_on(command)
    or (old self).leaves_table_on(command)

  // Nothing but a yes to the question throws away or changes an unfinished regatta. Enter only ends
  // its heat as waiting would have, or else records the heat that has ended and lines up the next.
  claim if old @regatta is some(before)
      and not before.is_over(old @heat.race)
      and not (old @question is some(:quit_to_title) and command is :yes) {
    @regatta is some(after)
      and @level == old @level
      and @format == old @format
      and if command is not :confirm or old @phase is not :results or old @question is not none {
        identical(after, before) and identical(@heat.race, old @heat.race)
      } else if not old @heat.race.is_over() {
        identical(after, before) and @heat.has_run_to_end_from(old @heat)
      } else {
        identical(after.earlier, before.earlier + [old @heat.race])
          and identical(@heat, (old @heat).next())
          and @phase is :countdown(_)
      }
  }

  // A regatta's result stays until the player means to leave it, by T or by a yes to a question.
  claim if (old self).is_at_final_table()
      and not (if old @question is none { command is :go_to_title } else { command is :yes }) {
    identical(@regatta, old @regatta) and identical(@heat, old @heat) and @phase is :results
  }

  // Enter there only asks.
  claim if (old self).is_at_final_table() and old @question is none and command is :confirm {
    identical(self, App { ..old self, question: :leave_table })
  }

  // Until the player's race is over, they can always stop the clock.
  claim if command is :pause | :quit and (old self).is_running() and old @phase is not :results {
    not @is_running()
  }

  // However often Q and the steering keys are pressed, it still takes a yes to quit.
  claim if (old self).needs_yes_to_quit() and command is :quit | :drop(_) { @needs_yes_to_quit() }

  // The question holds the moment at which it was asked, and only an answer ends it.
  claim if command is :quit and (old self).needs_yes_to_quit() and old @question is none {
    identical(self, App { ..old self, question: :quit_program })
  }

  claim if old @question is not none {
    if command is :no | :pause | :confirm {
      identical(self, App { ..old self, question: none })
    } else {
      identical(self, old self)
        or (old self).goes_to_title_on(command)
        or (old self).leaves_table_on(command)
    }
  }

  // A slip onto T never disturbs a countdown or a race. Nor does T do anything at the title.
  claim if command is :go_to_title and old @phase is :title | :countdown(_) | :racing {
    identical(self, old self)
  }

  // Elsewhere it leads to the title, or asks. Only the choices are kept, and no draw is used up.
  claim if (old self).goes_to_title_on(command) {
    identical(self, App {
      ..App(old @seed, old @heat.look),
      level: old @level,
      format: old @format,
    })
  } else if command is :go_to_title
      and old @phase is :paused(_) | :results
      and old @question is none {
    identical(self, App { ..old self, question: :quit_to_title })
  }

  // Nothing of what was left reaches a start from the title or the final table: no soap, no points
  // and no waiting key.
  claim if (old @phase is :title and command is :confirm) or (old self).leaves_table_on(command) {
    identical(@heat, Heat(old @seed, old @level, old @heat.look))
      and @phase is :countdown(_)
      and @question is none
      and (@regatta is not none) == (old @format is :regatta)
      and @is_fresh()
      and if @regatta is some(new) { new.earlier.is_empty() }
  }

  // Where a yes is needed, only that ends the program. Anywhere else, Q does so at once.
  claim (result is :quit)
    == if (old self).needs_yes_to_quit() {
      old @question is some(:quit_program) and command is :yes
    } else {
      command is :quit
    }

  if @question is some(asked) { return @answer(asked, command) }
  match command {
    :drop(side) => if @phase is :racing { @heat.ask_for_drop(side) }
    :choose(level) => if @can_choose() { @level = level }
    :switch_format => if @can_choose() { @format = other_than(@format) }
    :confirm => @confirm()
    :pause => @toggle_pause()
    :restart => if @phase is :paused(_) and @regatta is none { @start() }
    :go_to_title => @try_to_go_to_title()
    :quit => return @try_to_quit()
    :yes | :no => {}
  }

  :play_on
}

// Enter does what the open box offers.
fn App.confirm(edit self) {
  proved require not @is_asking()

  match @phase {
    :title => @start()
    :countdown(_) | :racing => {}
    :paused(_) => @toggle_pause()
    :results => if @regatta is none { @start() } else { @go_on_with_regatta() }
  }
}

// What Enter does at the results of a heat.
fn App.go_on_with_regatta(edit self) {
  proved require @phase is :results and not @is_asking()

  regatta = @regatta else panic("a single race has no heats")
  match regatta.stage(@heat.race) {
    :heat_under_way => @heat.run_to_end()
    :between_heats => @start_next_heat()
    :final_table => @question = :leave_table
  }
}

fn App.toggle_pause(edit self) {
  proved require not @is_asking()

  match @phase {
    :countdown(left) => @phase = :paused(left)
    :racing => @phase = :paused(none)
    :paused(some(left)) => @phase = :countdown(left)
    :paused(none) => @phase = :racing
    :title | :results => {}
  }
}

// While a question is up, every command comes here, and any but an answer is ignored.
fn App.answer(edit self, asked: Question, command: Command) -> Outcome {
  match (command, asked) {
    (:no | :pause | :confirm, _) => @question = none
    (:yes, :quit_program) => return :quit
    (:yes, :quit_to_title) => @go_to_title()
    (:yes, :leave_table) => {
      @question = none
      @start()
    }
    else => {}
  }

  :play_on
}

fn App.try_to_quit(edit self) -> Outcome {
  if not @asks_before_quitting() { return :quit }
  @question = :quit_program
  :play_on
}

fn App.try_to_go_to_title(edit self) {
  if @phase is not :paused(_) | :results { return }
  if @has_unfinished_regatta() { @question = :quit_to_title } else { @go_to_title() }
}

fn other_than(format: Format) -> Format {
  if format is :single_race { :regatta } else { :single_race }
}

pub fn App.is_asking(self) -> Bool { @question is not none }

fn App.asks_before_quitting(self) -> Bool {
  @regatta is not none or @phase is :countdown(_) | :racing
}

// This holds all through a regatta, even at its final table, and in a single race that isn't paused
// or over. It's only for the claims, so keep it apart from `asks_before_quitting`.
spec fn App.needs_yes_to_quit(self) -> Bool {
  @regatta is not none or @phase is :countdown(_) | :racing
}

// Whether the player can choose what to race next.
pub fn App.can_choose(self) -> Bool {
  @phase is :title | :results and not @has_unfinished_regatta()
}

fn App.has_unfinished_regatta(self) -> Bool {
  @regatta is some(regatta) and not regatta.is_over(@heat.race)
}

// Opens the game afresh at the next draw. Only the player's choices are carried over.
fn App.go_to_title(edit self) {
  self = App { ..App(@seed, @heat.look), level: @level, format: @format }
}

// Starts what the player has chosen, on clean water.
fn App.start(edit self) {
  proved require not @is_asking()
  claim @heat.race.surface.soap.sum() == 0
  claim if @format is :regatta {
    @regatta is some(new) and new.earlier.is_empty()
  } else {
    @regatta is none
  }

  @heat = Heat(@seed, @level, @heat.look)
  @regatta = if @format is :regatta { Regatta() } else { none }
  @seed += 1
  @phase = :countdown(countdown_ticks)
}

fn App.start_next_heat(edit self) {
  proved require @heat.race.is_over() and @has_unfinished_regatta() and not @is_asking()

  edit regatta = @regatta else panic("a single race has no next heat")
  regatta.move_on_from(@heat.race)
  @heat = @heat.next()
  @phase = :countdown(countdown_ticks)
}

// Whether time passes.
pub fn App.is_running(self) -> Bool {
  if @is_asking() { return false }
  match @phase {
    :title | :paused(_) => false
    :countdown(_) | :racing => true
    :results => not @heat.race.is_over()
  }
}

pub fn App.tick(edit self) {
  claim if old @question is not none or not (old self).is_running() { identical(self, old self) }
  claim if old @phase is :title | :countdown(_) | :paused(_) { identical(@heat, old @heat) }
  claim if old @phase is :racing and old @question is none {
    @heat.race.ticks == old @heat.race.ticks + 1
  }

  claim if (old self).needs_yes_to_quit() {
    @needs_yes_to_quit() or @heat.own_boat().status is not :racing
  }

  // Waiting only lets the rivals race on. Once they're done, lingering changes nothing at all.
  claim identical(@regatta, old @regatta)
  claim if old @heat.race.is_over() {
    identical(self, old self)
  } else if old @phase is :results and old @question is none {
    identical(@heat, heat.ticked(old @heat))
  }

  if not @is_running() { return }
  if @phase is :countdown(left) {
    @phase = if left > 1 { :countdown(left - 1) } else { :racing }
    return
  }

  @heat.tick()
  if @heat.own_boat().status is not :racing { @phase = :results }
}
