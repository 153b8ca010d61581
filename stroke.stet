// A number for each cell, which is added to one substance's amounts.

import ./amounts { Which, find_invalid }
import ./problem { Problem }

// Checks the stroke, and returns the amounts that it leaves.
pub fn added_to(amounts: [F64], which: Which, numbers: [F64]) -> List<F64> fails Problem {
  if numbers.size != amounts.size { fail :not_one_per_cell(numbers.size, amounts.size) }
  if numbers.find_where(number => not number.is_finite()) is some(cell) {
    fail :bad_number_in_cell(cell)
  }

  // Even adding 0 would change an amount of -0.
  painted = List.filled_by(amounts.size, cell => if numbers[cell] == 0.0 {
    amounts[cell]
  } else {
    amounts[cell] + numbers[cell]
  })

  if find_invalid(painted) is some(cell) { fail :painted_out_of_range(which, cell) }
  painted
}
