// The film as it can be seen. The screen draws this, and it's all that a rival knows of the water.
import ./basin { Point }
import ./water { Water }

// Each shade is an equal step of lost tension, from clean water to water where a drop does nothing.
pub const thickest = 15
pub type Shade = Int where 0 <= it <= thickest

// How the film is drawn on the player's terminal.
pub type Look = full_color | color_256 | plain

pub type Film { shades: List<Shade> } where shades.size == basin.cell_count

pub fn Film.new(surface: Water) -> Film {
  claim every cell in 0..basin.cell_count { result.shades[cell] == shade_of(surface.soap[cell]) }

  Film { shades: surface.soap.map(soap => shade_of(soap)) }
}

// This film, with nothing left in it that can't be seen in the given look.
pub fn Film.shown_in(self, look: Look) -> Film {
  claim every cell in 0..basin.cell_count {
    result.shades[cell] == shown_shade(look, @shades[cell])
  }

  Film { shades: @shades.map(shade => shown_shade(look, shade)) }
}

// Plain characters have six marks, so the shades that share one all count as the middle one.
pub table shown_shade(look: Look, shade: Shade) -> Shade {
  :full_color or :color_256 | _       => shade
  :plain                    | 0       => 0
  :plain                    | 1..=2   => 1
  :plain                    | 3..=4   => 3
  :plain                    | 5..=7   => 6
  :plain                    | 8..=11  => 9
  :plain                    | 12..=15 => 13
}

pub fn Film.shade_at(self, point: Point) -> Shade { @shades[basin.cell_at(point)] }

// The shade between the middles of cells, which smooths the film on a large screen.
pub fn Film.blended_shade_at(self, point: Point) -> Shade {
  total = basin.shares_of(point).sum(((cell, share)) => @shades[cell] * share)
  (total + basin.whole_share / 2) / basin.whole_share
}

fn shade_of(soap: Size) -> Shade {
  clean = water.tension(0)
  ((clean - water.tension(soap * basin.whole_share)) * thickest + clean / 2) / clean
}

test "more soap never looks cleaner" {
  expect shade_of(0) == 0 and shade_of(water.saturated) == thickest
  for soap in 0..2 * water.saturated { expect shade_of(soap) <= shade_of(soap + 1) }
}

test "a drop can still be seen half a minute later" {
  var surface = Water.new()
  surface.add_drop(basin.point_at(30.0, 7.0))
  for _ in 0..600 { surface.tick() }
  expect Film(surface).shades.count(shade => shade > 0) >= 20
}

test "each shade is an equal step of lost tension" {
  clean = F64(water.tension(0))
  for soap in 0..=water.saturated {
    lost = 1.0 - F64(water.tension(soap * basin.whole_share)) / clean
    expect (F64(shade_of(soap)) - 15.0 * lost).abs() < 0.501
  }
}
