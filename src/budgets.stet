// A search for a cycle could go on forever, and one by pairs for hours, so each has a budget. None
// counts seconds, so a loop gets the same answer on every machine. That also means that a change to
// any amount here can change a report.
//
// There are two kinds, in different units. `PairBudget.lend_as_words` is the only way between them.
import big { Integer }
import ./linear { Linear }

const words_per_effort = 200_000
const pair_work_per_effort = 300_000_000

// The upper limit only keeps the budget within an Int. It would take years to spend.
pub type Effort = Int where 1 <= it <= 1_000_000_000

// How many regions to examine for one set of conditions, so that a hard one can't use up the
// budget.
pub fn max_regions(effort: Effort) -> Int { 30 * effort }

// Counts the 64-bit words of the numbers that a search for a cycle or for whole numbers handles.
// Spending never fails. The search asks `is_spent`, and stops where it can say how far it got.
pub type WordBudget { words_left: Int }

pub fn WordBudget.new(effort: Effort) -> WordBudget {
  WordBudget { words_left: words_per_effort * effort }
}

pub fn WordBudget.is_spent(self) -> Bool { @words_left <= 0 }

pub fn WordBudget.spend_on_numbers(edit self, numbers: [Integer]) {
  @words_left -= 1 + numbers.sum(number => max(number.magnitude.limbs.size, 1))
}

pub fn WordBudget.spend_on(edit self, expressions: [Linear]) {
  @words_left -= 1
  for expression in expressions {
    @spend_on_numbers(expression.coefficients)
    @words_left -= expression.constant.magnitude.limbs.size
  }
}

// Counts the estimated work of the search by pairs. The charge that uses it up fails with `Spent`,
// which ends the whole search.
pub type PairBudget { work_left: Int }

pub type Spent {}

pub fn PairBudget.new(effort: Effort) -> PairBudget {
  PairBudget.of_work(pair_work_per_effort * effort)
}

pub fn PairBudget.of_work(work: Int) -> PairBudget { PairBudget { work_left: work } }

pub fn PairBudget.charge(edit self, work: Int) {
  @work_left -= work
  if @work_left <= 0 { fail Spent {} }
}

// Lets a search that counts words draw on what's left, at `rate` units of work for each word.
pub fn PairBudget.lend_as_words<T>(edit self, rate: Int, search: fn(edit WordBudget) -> T) -> T {
  lent = @work_left / rate + 1
  var words = WordBudget { words_left: lent }
  outcome = search(edit words)
  @charge(rate * (lent - words.words_left))
  outcome
}

// The work of multiplying or dividing by a number, which grows with the square of a long one's
// size.
pub fn weight(number: Integer) -> Int { weight_of_words(number.magnitude.limbs.size) }

fn weight_of_words(words: Int) -> Int { 1 + words * (words + 16) / 64 }

// An estimate of the simplex's work for each word of some conditions on `width` unknowns. Each
// pivot goes through all their numbers, and makes them longer.
pub fn work_per_word(width: Size, conditions: [Linear]) -> Int {
  lengths =
    conditions.flat_map(each => each.coefficients.map(number => number.magnitude.bit_length()))
  pivots = 1 + min(width, conditions.size)
  10 * pivots * weight_of_words(pivots * (lengths.max() else 0) / 64)
}

fn weight_of(expression: Linear) -> Int {
  weight(expression.constant) + expression.coefficients.sum(number => weight(number))
}

// This is about a unit for each byte, so that the budget limits memory too.
pub fn PairBudget.charge_for_keeping(edit self, expressions: [Linear]) {
  @charge(40 * expressions.sum(each => weight_of(each)))
}

pub fn PairBudget.charge_for_substituting(edit self, expressions: [Linear], changes: [Linear]) {
  for expression in expressions {
    @charge(10 + 2 * weight_of(expression))
    for at, factor in expression.coefficients {
      if not factor.is_zero() { @charge(2 * weight_of(changes[at])) }
    }
  }
}

// An estimate of the work that it takes the simplex to bound a quantity under some conditions.
pub fn PairBudget.charge_for_bounding(edit self, conditions: [Linear], quantity: Linear) {
  densest =
    conditions.map(each => each.coefficients.count(number => not number.is_zero())).max() else 0
  pivots = 1 + min(densest, conditions.size)
  @charge(
    100 + 2 * pivots * pivots * (weight_of(quantity) + conditions.sum(each => weight_of(each)))
  )
}

// Some work is charged in advance, so that a search with far too many pairs gives up at once.
pub fn PairBudget.charge_for_pairs_of(edit self, branch_count: Size) {
  @charge(300 * branch_count * branch_count)
}
