// The buyers, and how far each lets a quantity stray from what they ordered.
import ./sheets { Hundredths }

pub type Percent = Hundredths where 0 <= it <= 100

pub data Buyer { name: Text, tolerance: Percent }

// The units of a Percent are hundredths, so this many of them are the whole.
const whole = 10_000

// Returns the most that this quantity may go up or down by.
pub fn Buyer.leeway(self, ordered: i128) -> i128 {
  require ordered >= 0
  claim 0 <= result <= ordered
  claim result * whole <= ordered * @tolerance.units < (result + 1) * whole

  ordered.mul_div(@tolerance.units, whole, :floor) else never
}

// Exactly on the tolerance is within it.
pub fn Buyer.tolerates(self, stems: Int, ordered: i128) -> Bool {
  require ordered >= 0
  claim result == ((stems - ordered).abs() * 10_000 <= ordered * @tolerance.units)

  (stems - ordered).abs() <= @leeway(ordered)
}

test "the leeway is rounded down, and reaches the tolerance exactly" {
  buyer = Buyer { name: "Meyer", tolerance: 2.5 }
  expect [39, 40, 79, 80].map(ordered => buyer.leeway(ordered)) == [0, 1, 1, 2]
}
