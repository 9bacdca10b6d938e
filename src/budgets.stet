// A search for a cycle could go on forever, and one by pairs for hours, so each has a budget. That
// counts the 64-bit words of the numbers it handles, and not seconds, so a loop gets the same
// answer on every machine.
import big { Integer }
import ./linear { Linear }

const words_per_effort = 200_000
const pair_work_per_effort = 100_000_000

// The upper limit only keeps the budget within an Int. It would take years to spend.
pub type Effort = Int where 1 <= it <= 1_000_000_000

// How many regions to examine for one set of conditions, so that a hard one can't use up the
// budget.
pub fn max_regions(effort: Effort) -> Int { 30 * effort }

pub type Budget { left: Int }

pub fn Budget.new(effort: Effort) -> Budget { Budget { left: words_per_effort * effort } }

pub fn Budget.for_pairs(effort: Effort) -> Budget { Budget { left: pair_work_per_effort * effort } }

pub fn Budget.is_spent(self) -> Bool { @left <= 0 }

pub fn Budget.spend_on_numbers(edit self, numbers: [Integer]) {
  @left -= 1 + numbers.sum(number => max(number.magnitude.limbs.size, 1))
}

pub fn Budget.spend_on(edit self, expressions: [Linear]) {
  @left -= 1
  for expression in expressions {
    @spend_on_numbers(expression.coefficients)
    @left -= expression.constant.magnitude.limbs.size
  }
}

pub type Spent {}

pub fn Budget.charge(edit self, work: Int) {
  @left -= work
  if @is_spent() { fail Spent {} }
}

// The work of multiplying or dividing by a number, which grows with the square of a long one's
// size.
pub fn weight(number: Integer) -> Int {
  words = number.magnitude.limbs.size
  if words <= 1 { 1 } else { words * (4 + words / 16) }
}
