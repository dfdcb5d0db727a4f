// The state of the game, and what the player can do to it. This knows nothing about the screen.
import ./heat { Heat }
import ./hull { Side }

pub type App { pub readonly heat: Heat }

pub fn App.new(seed: Int) -> App { App { heat: Heat(seed, :gentle) } }

pub fn App.drop(edit self, side: Side) { @heat.ask_for_drop(side) }

pub fn App.tick(edit self) { @heat.tick() }
