// The record of a regatta: four heats on the same water.
import ./race { Race }

pub const heat_count = 4

// The heats before the current one, just as they ended.
pub type Regatta { pub readonly earlier: List<Race> }
  claim @earlier.size < heat_count and every heat in @earlier { has_ended(heat) }

spec fn has_ended(heat: Race) -> Bool {
  every boat in heat.boats { boat.status is :finished(_) | :stranded }
}

pub type Stage = heat_under_way | between_heats | final_table

pub fn Regatta.new() -> Regatta { Regatta { earlier: [] } }

// The number of the current heat, counting from 1.
pub fn Regatta.heat_number(self) -> Int { @earlier.size + 1 }

// The heats that count for points. The current one does once it has ended.
pub fn Regatta.ended_heats(self, current: Race) -> List<Race> {
  claim result.size == @earlier.size + if has_ended(current) { 1 } else { 0 }
  claim identical(result[..@earlier.size], @earlier[..])
  claim if has_ended(current) { identical(result[@earlier.size], current) }

  if current.is_over() { @earlier + [current] } else { @earlier }
}

pub fn Regatta.is_over(self, current: Race) -> Bool {
  claim result == (@earlier.size == 3 and has_ended(current))

  @heat_number() == heat_count and current.is_over()
}

pub fn Regatta.stage(self, current: Race) -> Stage {
  if @is_over(current) { return :final_table }
  if current.is_over() { :between_heats } else { :heat_under_way }
}

pub fn Regatta.move_on_from(edit self, take current: Race) {
  proved require current.is_over(), not @is_over(current)

  @earlier.push(current)
}
