// A search for a cycle could go on forever, and one by pairs for hours, so each has a budget. That
// counts the 64-bit words of the numbers it handles, and not seconds, so a loop gets the same
// answer on every machine.
import big { Integer }
import ./linear { Linear }

const words_per_effort = 200_000
const pair_work_per_effort = 300_000_000

// The upper limit only keeps the budget within an Int. It would take years to spend.
pub type Effort = Int where 1 <= it <= 1_000_000_000

// How many regions to examine for one set of conditions, so that a hard one can't use up the
// budget.
pub fn max_regions(effort: Effort) -> Int { 30 * effort }

pub data Budget { left: Int }

pub fn Budget.new(effort: Effort) -> Budget { Budget { left: words_per_effort * effort } }

pub fn Budget.for_pairs(effort: Effort) -> Budget { Budget { left: pair_work_per_effort * effort } }

pub fn Budget.is_spent(self) -> Bool { @left <= 0 }

pub fn Budget.spend_on_numbers(edit self, numbers: [Integer]) {
  @left -= 1 + numbers.sum(number => max(number.magnitude.limbs.size, 1))
}

pub fn Budget.spend_on(edit self, expressions: [Linear]) {
  @left -= 1
  for expression in expressions {
    @spend_on_numbers(expression.coefficients)
    @left -= expression.constant.magnitude.limbs.size
  }
}

pub type Spent {}

pub fn Budget.charge(edit self, work: Int) {
  @left -= work
  if @is_spent() { fail Spent {} }
}

// The work of multiplying or dividing by a number, which grows with the square of a long one's
// size.
pub fn weight(number: Integer) -> Int { weight_of_words(number.magnitude.limbs.size) }

fn weight_of_words(words: Int) -> Int { 1 + words * (words + 16) / 64 }

// An estimate of the simplex's work for each word of some conditions on `width` unknowns. Each
// pivot goes through all their numbers, and makes them longer.
pub fn work_per_word(width: Size, conditions: [Linear]) -> Int {
  lengths =
    conditions.flat_map(each => each.coefficients.map(number => number.magnitude.bit_length()))
  pivots = 1 + min(width, conditions.size)
  10 * pivots * weight_of_words(pivots * (lengths.max() else 0) / 64)
}

fn weight_of(expression: Linear) -> Int {
  weight(expression.constant) + expression.coefficients.sum(number => weight(number))
}

// This is about a unit for each byte, so that the budget limits memory too.
pub fn Budget.charge_for_keeping(edit self, expressions: [Linear]) {
  @charge(40 * expressions.sum(each => weight_of(each)))
}

pub fn Budget.charge_for_substituting(edit self, expressions: [Linear], changes: [Linear]) {
  for expression in expressions {
    @charge(10 + 2 * weight_of(expression))
    for at, factor in expression.coefficients {
      if not factor.is_zero() { @charge(2 * weight_of(changes[at])) }
    }
  }
}

// An estimate of the work that it takes the simplex to bound a quantity under some conditions.
pub fn Budget.charge_for_bounding(edit self, conditions: [Linear], quantity: Linear) {
  densest =
    conditions.map(each => each.coefficients.count(number => not number.is_zero())).max() else 0
  pivots = 1 + min(densest, conditions.size)
  @charge(
    100 + 2 * pivots * pivots * (weight_of(quantity) + conditions.sum(each => weight_of(each)))
  )
}

// Some work is charged in advance, so that a search with far too many pairs gives up at once.
pub fn Budget.charge_for_pairs_of(edit self, branch_count: Size) {
  @charge(300 * branch_count * branch_count)
}
