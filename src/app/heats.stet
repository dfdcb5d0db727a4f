// How a regatta moves on from heat to heat, as far as its final table.
part of app

// What Enter does at the results of a heat.
fn App.go_on_with_regatta(edit self) {
  proved require @regatta is not none and @phase is :results and not @is_asking()

  regatta = @regatta else panic("a single race has no heats")
  match regatta.stage(@heat.race) {
    :heat_under_way => @heat.run_to_end()
    :between_heats => @start_next_heat()
    :final_table => @question = :leave_table
  }
}

fn App.start_next_heat(edit self) {
  proved require @heat.race.is_over() and @has_unfinished_regatta() and not @is_asking()

  edit regatta = @regatta else panic("a single race has no next heat")
  regatta.move_on_from(@heat.race)
  @heat = @heat.next()
  @phase = :countdown(countdown_ticks)
}

fn App.has_unfinished_regatta(self) -> Bool {
  @regatta is some(regatta) and not regatta.is_over(@heat.race)
}

// Nothing but a yes to the question throws away or changes an unfinished regatta. Enter only ends
// its heat as waiting would have, or else records the heat that has ended and lines up the next.
pub proof fn an_unfinished_regatta_only_moves_on(app: App, command: Command) {
  claim if app.regatta is some(before)
      and not app.is_at_final_table()
      and not (app.question is some(:quit_to_title) and command is :yes)
      and obeyed(app, command) returns after {
    after.regatta is some(kept)
      and after.level == app.level
      and after.format == app.format
      and if command is not :confirm or app.phase is not :results or app.question is not none {
        identical(kept, before) and identical(after.heat.race, app.heat.race)
      } else if not app.heat.race.is_over() {
        identical(kept, before) and after.heat.has_run_to_end_from(app.heat)
      } else {
        identical(kept.earlier, before.earlier + [app.heat.race])
          and identical(after.heat, app.heat.next())
          and after.phase is :countdown(_)
      }
  }
}

// A regatta's result stays until the player means to leave it, by T or by a yes to a question.
pub proof fn the_final_table_stays(app: App, command: Command) {
  spec means_to_leave = if app.question is none { command is :go_to_title } else { command is :yes }
  claim if app.is_at_final_table() and not means_to_leave and obeyed(app, command) returns after {
    identical(after.regatta, app.regatta)
      and identical(after.heat, app.heat)
      and after.phase is :results
  }
}

pub proof fn enter_only_asks_at_the_final_table(app: App) {
  claim if app.is_at_final_table() and app.question is none {
    identical(obeyed(app, :confirm), App { ..app, question: :leave_table })
  }
}

// Whether all four heats of a regatta have ended.
spec fn App.is_at_final_table(self) -> Bool {
  @regatta is some(regatta) and regatta.earlier.size == 3 and @heat.race.is_over()
}

// Whether this is the yes that leaves the final table for the next start.
spec fn App.leaves_table_on(self, command: Command) -> Bool {
  @question is some(:leave_table) and command is :yes
}
