// Leaving by Q or T, and the questions that keep a slip from doing so.
part of app

// What the player is asked before a key takes them away from a race or a regatta.
pub type Question = quit_program | quit_to_title | leave_table

pub fn App.is_asking(self) -> Bool { @question is not none }

// While a question is up, every command comes here, and any but an answer is ignored.
fn App.answer(edit self, asked: Question, command: Command) -> Outcome {
  match (command, asked) {
    (:no | :pause | :confirm, _) => @question = none
    (:yes, :quit_program) => return :quit
    (:yes, :quit_to_title) => @go_to_title()
    (:yes, :leave_table) => {
      @question = none
      @start()
    }
    else => {}
  }

  :play_on
}

// A question holds the moment at which it was asked, and a no goes back to that.
pub proof fn only_an_answer_ends_a_question(app: App, command: Command) {
  claim if app.question is not none and obeyed(app, command) returns after {
    if command is :no | :pause | :confirm {
      identical(after, App { ..app, question: none })
    } else {
      identical(after, app) or app.goes_to_title_on(command) or app.leaves_table_on(command)
    }
  }
}

fn App.try_to_quit(edit self) -> Outcome {
  if not @asks_before_quitting() { return :quit }
  @question = :quit_program
  :play_on
}

fn App.asks_before_quitting(self) -> Bool {
  @regatta is not none or @phase is :countdown(_) | :racing
}

// This holds all through a regatta, even at its final table, and in a single race that isn't paused
// or over. It's only for the claims, so keep it apart from `asks_before_quitting`.
spec fn App.needs_yes_to_quit(self) -> Bool {
  @regatta is not none or @phase is :countdown(_) | :racing
}

// Where a yes is needed, Q only asks, and only that yes ends the program. Elsewhere Q does.
pub proof fn q_asks_or_quits(app: App, command: Command) {
  claim if app.needs_yes_to_quit() and app.question is none {
    identical(obeyed(app, :quit), App { ..app, question: :quit_program })
  }

  claim if app.needs_yes_to_quit() {
    quits_on(app, command) == (app.question is some(:quit_program) and command is :yes)
  } else {
    quits_on(app, command) == (command is :quit)
  }
}

// However often Q and the steering keys are pressed, it still takes a yes to quit.
pub proof fn slips_never_quit(app: App, command: Command) {
  claim if app.needs_yes_to_quit() and command is :quit | :drop(_) {
    obeyed(app, command).needs_yes_to_quit()
  }
}

fn App.try_to_go_to_title(edit self) {
  if @phase is not :paused(_) | :results { return }
  if @has_unfinished_regatta() { @question = :quit_to_title } else { @go_to_title() }
}

// Opens the game afresh at the next draw. Only the player's choices are carried over.
fn App.go_to_title(edit self) {
  self = App { ..App(@seed, @heat.look), level: @level, format: @format }
}

// T works in a pause or at the results. In an unfinished regatta, it takes a yes as well.
spec fn App.goes_to_title_on(self, command: Command) -> Bool {
  if @question is some(asked) { return asked is :quit_to_title and command is :yes }
  command is :go_to_title
    and @phase is :paused(_) | :results
    and (@regatta is none or @is_at_final_table())
}

// From a pause or the results, T leads to the title, or asks. Only the choices are kept, and no
// draw is used up.
pub proof fn t_goes_to_the_title_or_asks(app: App, command: Command) {
  claim if app.goes_to_title_on(command) and obeyed(app, command) returns after {
    identical(after, App { ..App(app.seed, app.heat.look), level: app.level, format: app.format })
  }

  claim if app.phase is :paused(_) | :results
      and app.question is none
      and not app.goes_to_title_on(:go_to_title) {
    identical(obeyed(app, :go_to_title), App { ..app, question: :quit_to_title })
  }
}

// A slip onto T never disturbs a countdown or a race. Nor does T do anything at the title.
pub proof fn t_does_nothing_elsewhere(app: App) {
  claim if app.phase is :title | :countdown(_) | :racing {
    identical(obeyed(app, :go_to_title), app)
  }
}
