// The soap on the water. It's counted in whole units, so that rounding can't make or lose any.
import ./basin { Cell, Point }

// A point lies among four cells, and each has a share in it, out of `whole_share`.
const share_steps = 16
const whole_share = share_steps * share_steps

pub const soap_per_drop = 40 * whole_share

// Water with this much soap in a cell has no tension left for more soap to take away.
pub const saturated = 4000

pub type Water {
  pub readonly soap: List<Size>,
  pub readonly drops: Size = 0,  // How many have ever fallen in.
}
  claim @soap.size == basin.cell_count
  claim @soap.sum() == @drops * soap_per_drop

pub fn Water.new() -> Water { Water { soap: List.filled(basin.cell_count, 0) } }

pub fn Water.add_drop(edit self, point: Point) {
  claim @drops == old @drops + 1

  for (cell, share) in shares_of(point) { @soap[cell] += share * (soap_per_drop / whole_share) }
  @drops += 1
}

// Lets the film spread for one tick.
pub fn Water.spread(edit self) {
  claim @soap.sum() == (old @soap).sum()

  for (a, b) in basin.links {
    if @soap[a] > @soap[b] {
      move_soap(edit @soap, a, b, spill(@soap[a], @soap[b]))
    } else {
      move_soap(edit @soap, b, a, spill(@soap[b], @soap[a]))
    }
  }
}

// How much soap runs from a cell to a cleaner neighbor in a tick. A thick film spreads fast and a
// thin one hardly at all, so a drop opens into a patch that then stays.
fn spill(thick: Size, thin: Size) -> Size {
  require thin <= thick
  claim 2 * result <= thick - thin

  (thick - thin) * min(thick, saturated) / (40 * saturated)
}

fn move_soap(edit soap: List<Size>, from: Cell, to: Cell, amount: Size) {
  require amount <= soap[from]
  claim soap.sum() == (old soap).sum()

  soap[from] -= amount
  soap[to] += amount
}

// The thickness of the film at a point, blended from the cells around it.
pub fn Water.soap_at(self, point: Point) -> Size {
  shares_of(point).sum(((cell, share)) => @soap[cell] * share) / whole_share
}

fn shares_of(point: Point) -> [(Cell, Size); 4] {
  (column, right) = split_coordinate(point.x, basin.width)
  (row, below) = split_coordinate(point.y, basin.height)
  (left, above) = (share_steps - right, share_steps - below)
  [
    (basin.cell_in(column, row), left * above),
    (basin.cell_in(column + 1, row), right * above),
    (basin.cell_in(column, row + 1), left * below),
    (basin.cell_in(column + 1, row + 1), right * below),
  ]
}

// The last column or row whose middle is before `at`, and how many steps past that middle it is.
fn split_coordinate(at: F64, size: Size) -> (Size, Size) {
  claim result.1 < share_steps

  steps = ((at - 0.5) * F64(share_steps)).round().to_int_clamped(0, size * share_steps)
  (steps / share_steps, steps % share_steps)
}

// How hard water with this much soap pulls on a hull. The first soap takes away the most.
pub fn tension(soap: Size) -> Size { max(max(2 * saturated - 4 * soap, saturated - soap), 0) }

// A drop's push is the tension that it takes away.
pub proof fn soap_robs_later_drops(cleaner: Size, soapier: Size, added: Size) {
  require cleaner <= soapier, soapier + added <= Size.largest()
  claim tension(soapier) - tension(soapier + added) <= tension(cleaner) - tension(cleaner + added)
  claim if soapier >= saturated { tension(soapier + added) == tension(soapier) }
  claim if added > 0 { tension(added) < tension(0) }
}
