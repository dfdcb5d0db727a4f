// The soap on the water. It's counted in whole units, so that rounding can't make or lose any.
import ./basin { Cell, Point, shares_of, whole_share }
import ./current

pub const soap_per_drop = 18 * whole_share

// Water with this much soap in a cell has no tension left for more soap to take away.
pub const saturated = 3000

// The tap drips once in this many ticks, and the surface flows while the drip spreads.
pub const drip_period = 30
pub const drip_ticks = 15

pub type Water {
  pub readonly soap: List<Size>,
  pub readonly drops: Size = 0,  // How many have ever fallen in.
  pub readonly drained: Size = 0,
  pub readonly since_drip: Size = 0,
}
  claim @soap.size == basin.cell_count
  // All the soap that was ever dropped is on the water, or has gone down the drain.
  claim @soap.sum() + @drained == @drops * soap_per_drop

pub fn Water.new() -> Water { Water { soap: List.filled(basin.cell_count, 0) } }

pub fn Water.add_drop(edit self, point: Point) {
  claim @drops == old @drops + 1
  claim @is_after_drop(old self, point)

  for (cell, share) in shares_of(point) { @soap[cell] += share * (soap_per_drop / whole_share) }
  @drops += 1
}

// Whether this is the water `before`, with one more drop in the cells around `point`.
pub spec fn Water.is_after_drop(self, before: Water, point: Point) -> Bool {
  every cell in 0..basin.cell_count { @soap[cell] == before.soap[cell] + dose(point, cell) }
}

// How much of a drop at `point` lands in a cell.
pub spec fn dose(point: Point, cell: Int) -> Int {
  opaque

  claim result >= 0

  shares_of(point)
    .sum(((near, share)) => if near == cell { share * (soap_per_drop / whole_share) } else { 0 })
}

pub fn Water.tick(edit self) {
  claim @drops == old @drops
  claim @drained >= old @drained
  claim last drain returned gone and @drained == old @drained + gone

  spread(edit @soap)
  if @since_drip < drip_ticks { drift(edit @soap) }
  @drained += drain(edit @soap)
  @since_drip = (@since_drip + 1) % drip_period
}

fn spread(edit soap: List<Size>) {
  claim soap.sum() == (old soap).sum()

  for (a, b) in basin.links {
    if soap[a] > soap[b] {
      move_soap(edit soap, a, b, spill(soap[a], soap[b]))
    } else {
      move_soap(edit soap, b, a, spill(soap[b], soap[a]))
    }
  }
}

// The tap clears water only by pushing the film away.
fn drift(edit soap: List<Size>) {
  claim soap.sum() == (old soap).sum()

  for stream in current.streams {
    move_soap(edit soap, stream.from, stream.to, soap[stream.from] * stream.portion / current.whole)
  }
}

// Returns how much soap went down the drain.
fn drain(edit soap: List<Size>) -> Size {
  require soap.size == basin.cell_count
  claim soap.sum() + result == (old soap).sum()
  claim every cell in 0..basin.cell_count {
    current.drain_cells.has(cell) or soap[cell] == (old soap)[cell]
  }

  var total: Size = 0
  for cell in current.drain_cells {
    gulp = soap[cell].ceil_div(5)
    soap[cell] -= gulp
    total += gulp
  }

  total
}

// How much soap runs from a cell to a cleaner neighbor in a tick. A thick film spreads fast and a
// thin one hardly at all, so a drop opens into a patch that then stays.
fn spill(thick: Size, thin: Size) -> Size {
  require thin <= thick
  claim 2 * result <= thick - thin

  (thick - thin) * min(thick, saturated) / (40 * saturated)
}

fn move_soap(edit soap: List<Size>, from: Cell, to: Cell, amount: Size) {
  require amount <= soap[from]
  claim soap.sum() == (old soap).sum()

  soap[from] -= amount
  soap[to] += amount
}

pub spec fn Water.is_even(self) -> Bool {
  every soap in @soap { soap == @soap[0] }
}

// The thickness of the film at a point, blended from the cells around it. It's `whole_share` for
// each unit of soap, since rounding it would let a drop push hardest on a faint trace of soap.
pub fn Water.thickness_at(self, point: Point) -> Size {
  claim if @is_even() { result == @soap[0] * whole_share }
  claim result == @blend(shares_of(point))

  shares_of(point).sum(((cell, share)) => @soap[cell] * share)
}

// How hard a film of this thickness pulls on a hull. The first soap takes away the most.
pub fn tension(thickness: Size) -> Size {
  max(
    max(6000 * whole_share - 7 * thickness, 4600 * whole_share - 3 * thickness),
    max(saturated * whole_share - thickness, 0),
  )
}

// A drop's push is the tension that it takes away.
pub proof fn soap_robs_later_drops(cleaner: Size, soapier: Size, added: Size) {
  require cleaner <= soapier, soapier + added <= Size.largest()
  claim tension(soapier) - tension(soapier + added) <= tension(cleaner) - tension(cleaner + added)
  claim if soapier >= saturated * whole_share { tension(soapier + added) == tension(soapier) }
  claim if added > 0 { tension(added) < tension(0) }
}

pub spec fn Water.is_as_clean_as(self, other: Water) -> Bool {
  every cell in 0..basin.cell_count { @soap[cell] <= other.soap[cell] }
}

// A film's thickness among four cells.
pub spec fn Water.blend(self, shares: [(Cell, Size); 4]) -> Int {
  claim result >= 0

  shares.sum(((cell, share)) => @soap[cell] * share)
}

// How much thicker a drop at `point` makes the film among four cells.
pub spec fn splash(point: Point, shares: [(Cell, Size); 4]) -> Int {
  claim result >= 0

  shares.sum(((cell, share)) => dose(point, cell) * share)
}

proof fn drop_adds_its_splash(
  before: Water,
  after: Water,
  point: Point,
  shares: [(Cell, Size); 4],
) {
  require after.is_after_drop(before, point)
  claim after.blend(shares) == before.blend(shares) + splash(point, shares)
}

proof fn soapier_is_thicker(cleaner: Water, soapier: Water, shares: [(Cell, Size); 4]) {
  require cleaner.is_as_clean_as(soapier)
  claim cleaner.blend(shares) <= soapier.blend(shares)
}

// The tension at a point. Soap beyond saturation makes no difference to it.
pub spec fn Water.tension_at(self, point: Point) -> Int {
  opaque

  tension(min(@blend(shares_of(point)), saturated * whole_share))
}

// The same drop takes no more tension from any point of soapier water, and none where it doesn't
// land. `cleaner` and `soapier` are each the water before the drop and after it.
pub proof fn drop_takes_less_from_soap(
  drop: Point,
  point: Point,
  cleaner: (Water, Water),
  soapier: (Water, Water),
) {
  require cleaner.0.is_as_clean_as(soapier.0)
  require cleaner.1.is_after_drop(cleaner.0, drop), soapier.1.is_after_drop(soapier.0, drop)
  claim 0
    <= soapier.0.tension_at(point) - soapier.1.tension_at(point)
    <= cleaner.0.tension_at(point) - cleaner.1.tension_at(point)
  claim if splash(drop, shares_of(point)) == 0 {
    cleaner.1.tension_at(point) == cleaner.0.tension_at(point)
  }

  soapier_is_thicker(cleaner.0, soapier.0, shares_of(point))
  drop_adds_its_splash(cleaner.0, cleaner.1, drop, shares_of(point))

  // The splash is the same on both, so the rest is the shape of `tension`.
  drop_adds_its_splash(soapier.0, soapier.1, drop, shares_of(point))
}
