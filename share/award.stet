// The amount that a panel awards.
import ./findings { Amount }

// Takes the amount that each sitting judge finds owed.
pub fn award(amounts: [Amount]) -> Amount {
  // More than half would meet or exceed the award, and that's true of no higher amount.
  claim amounts.is_empty() or 2 * amounts.count(amount => amount >= result) > amounts.size
  claim 2 * amounts.count(amount => amount > result) <= amounts.size

  // Nobody is made to pay a figure that no judge named.
  claim if amounts.is_empty() { result == 0 } else { amounts.has(result) }

  if amounts.is_empty() { return 0 }

  // On an even bench, only the lower of the two middle amounts has more than half behind it.
  amounts.sorted()[(amounts.size - 1) / 2]
}

expect award([900, 100, 500]) == 500
expect award([900, 100, 500, 700]) == 500
expect award([900, 900, 0, 0]) == 0
expect award([0.01, 0.02, 0.02]) == 0.02
expect award([]) == 0
