// A number for each cell, which is added to one substance's amounts.

import ./amounts { Which, all_valid, find_invalid }
import ./problem { Problem }

// There's a finite number for each cell, and none takes its amount out of range.
pub spec fn fits(amounts: [F64], numbers: [F64]) -> Bool {
  numbers.size == amounts.size and every cell, number in numbers {
    number.is_finite() and amounts[cell] + number >= 0.0 and (amounts[cell] + number).is_finite()
  }
}

// Each number has been added in its cell, and a cell whose number is 0 is exactly as it was.
pub spec fn was_added(before: [F64], numbers: [F64], after: [F64]) -> Bool {
  numbers.size == before.size and after.size == before.size and every cell, number in numbers {
    if number == 0.0 {
      identical(after[cell], before[cell])
    } else {
      after[cell] == before[cell] + number
    }
  }
}

// Checks the stroke, and returns the amounts that it leaves.
pub fn added_to(amounts: [F64], which: Which, numbers: [F64]) -> List<F64> fails Problem {
  claim succeeds == fits(amounts, numbers)
  claim if succeeds { was_added(amounts, numbers, result) and all_valid(result) }

  if numbers.size != amounts.size { fail :not_one_per_cell(numbers.size, amounts.size) }
  if numbers.find_where(number => not number.is_finite()) is some(cell) {
    fail :bad_number_in_cell(cell)
  }

  // Even adding 0 would change an amount of -0.
  painted = List.filled_by(amounts.size, cell => if numbers[cell] == 0.0 {
    amounts[cell]
  } else {
    amounts[cell] + numbers[cell]
  })

  if find_invalid(painted) is some(cell) { fail :painted_out_of_range(which, cell) }
  painted
}

// What a stroke does to a substance in some set of cells. It's a dab if it adds to any of them,
// even if it takes from others. A remnant is what's left of a substance that had faded away.
pub type Effect = miss | dab | rub | rub_of_remnant

// Goes by the cells that count, and by whether the substance had faded away in those.
pub fn effect(numbers: [F64], counts: fn(Size) -> Bool, had_faded: fn() -> Bool) -> Effect {
  if any cell, number in numbers { number > 0.0 and counts(cell) } { return :dab }
  if not any cell, number in numbers { number != 0.0 and counts(cell) } { return :miss }
  if had_faded() { :rub_of_remnant } else { :rub }
}
