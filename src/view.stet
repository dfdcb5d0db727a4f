// What the screen shows, and what each key does.
import extra/term_ui as ui
import ./app { App }
import ./picture
import ./race

// This runs again after every key or timer, so it changes the state only inside a handler.
pub fn show(edit app: App) {
  if ui.every("tick", 1s / race.ticks_per_second) { app.tick() }
  if ui.is_pressed(:left) { app.drop(:left) }
  if ui.is_pressed(:right) { app.drop(:right) }
  if ui.is_pressed(:char('q')) { ui.quit() }

  ui.label("Drops: {app.heat.own_boat().drops_left}")
  ui.canvas((edit frame) => picture.draw(edit frame, app.heat))
}
