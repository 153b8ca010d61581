// A substance as its caller describes it, and the checks that it has to pass.

import ./amounts { Which, all_valid, find_invalid }
import ./problem { Problem }
import ./spreading { Spreading }
import ./surface { Surface }

// How fast a substance spreads (its diffusion coefficient), in area per unit of time.
pub type Rate = everywhere(F64) | by_cell(List<F64>)

// The amounts are those that each cell starts with, per unit of area.
pub data Substance { rate: Rate, amounts: List<F64> }

internal fn Substance.is_wall(self, cell: Int) -> Bool {
  match @rate {
    :everywhere(rate) => rate == 0.0
    :by_cell(rates) => rates[cell] == 0.0
  }
}

// Checks the substance, and works out how it spreads over this surface.
internal fn Substance.prepare(self, which: Which, surface: Surface) -> Spreading fails Problem {
  claim if succeeds { @amounts.size == surface.areas.size and all_valid(@amounts) }
  claim if succeeds { result.has_areas_of(surface) }

  count = surface.cell_count()
  rates = match @rate {
    :everywhere(rate) => List.filled(count, rate)
    :by_cell(given) => given
  }

  if @amounts.size != count or rates.size != count { fail :wrong_count(which) }
  if find_invalid(@amounts) is some(cell) { fail :bad_amount(which, cell) }
  if find_invalid(rates) is some(cell) { fail :bad_rate(which, cell) }

  spreading = Spreading.new(surface, rates)
  if not (spreading.longest_step > 0.0) { fail :rates_too_high(which) }
  spreading
}
