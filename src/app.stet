// The state of the game, and what the player can do to it. This knows nothing about the screen.
import ./heat { Heat }
import ./hull { Side }
import ./pilot { Level }
import ./race

const countdown_ticks = 3 * race.ticks_per_second

// The rivals race on behind the results, until they're done too.
pub type Phase = title | countdown(ticks_left: Size) | racing | paused | results

pub type Command = drop(Side) | choose(Level) | confirm | pause | restart

pub type App {
  pub readonly heat: Heat,
  pub readonly phase: Phase = :title,
  pub readonly level: Level = :gentle,
  seed: Int,
}

pub fn App.new(seed: Int) -> App { App { heat: Heat(seed, :gentle), seed } }

pub fn App.obey(edit self, command: Command) {
  match (@phase, command) {
    (:title | :results, :choose(level)) => @level = level
    (:title | :results, :confirm) | (:paused, :restart) => @start_heat()
    (:racing, :drop(side)) => @heat.ask_for_drop(side)
    (:racing, :pause) => @phase = :paused
    (:paused, :pause | :confirm) => @phase = :racing
    else => {}
  }
}

fn App.start_heat(edit self) {
  @heat = Heat(@seed, @level)
  @seed += 1
  @phase = :countdown(countdown_ticks)
}

// Whether time passes.
pub fn App.is_running(self) -> Bool {
  match @phase {
    :title | :paused => false
    :countdown(_) | :racing => true
    :results => not @heat.race.is_over()
  }
}

pub fn App.tick(edit self) {
  if not @is_running() { return }
  if @phase is :countdown(left) {
    @phase = if left > 1 { :countdown(left - 1) } else { :racing }
    return
  }

  @heat.tick()
  if @heat.own_boat().status is not :racing { @phase = :results }
}
