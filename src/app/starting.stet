// Choosing what to race next, and starting it.
part of app

// Whether the player can choose what to race next.
pub fn App.can_choose(self) -> Bool {
  @phase is :title | :results and not @has_unfinished_regatta()
}

fn other_than(format: Format) -> Format {
  if format is :single_race { :regatta } else { :single_race }
}

// Starts what the player has chosen, on clean water.
fn App.start(edit self) {
  proved require not @is_asking()
  claim @heat.race.surface.soap.sum() == 0
  claim if @format is :regatta {
    @regatta is some(new) and new.earlier.is_empty()
  } else {
    @regatta is none
  }

  @heat = Heat(@seed, @level, @heat.look)
  @regatta = if @format is :regatta { Regatta() } else { none }
  @seed += 1
  @phase = :countdown(countdown_ticks)
}

// Nothing of what was left reaches a start from the title or the final table: no soap, no points
// and no waiting key.
pub proof fn a_start_is_fresh(app: App, command: Command) {
  spec starts = (app.phase is :title and command is :confirm) or app.leaves_table_on(command)
  claim if starts and obeyed(app, command) returns after {
    identical(after.heat, Heat(app.seed, app.level, app.heat.look))
      and after.phase is :countdown(_)
      and after.question is none
      and (after.regatta is not none) == (app.format is :regatta)
      and after.is_fresh()
      and if after.regatta is some(new) { new.earlier.is_empty() }
  }
}
