// A search for a cycle could go on forever, so it has a budget. That counts the 64-bit words of the
// numbers it handles, and not seconds, so a loop gets the same answer on every machine.
import big { Integer }
import ./linear { Linear }

pub type Budget { left: Int }

pub fn Budget.new(words: Int) -> Budget { Budget { left: words } }

pub fn Budget.is_spent(self) -> Bool { @left <= 0 }

pub fn Budget.spend_on_numbers(edit self, numbers: [Integer]) {
  @left -= 1 + numbers.sum(number => max(number.magnitude.limbs.size, 1))
}

pub fn Budget.spend_on(edit self, expressions: [Linear]) {
  @left -= 1
  for expression in expressions {
    @spend_on_numbers(expression.coefficients)
    @left -= expression.constant.magnitude.limbs.size
  }
}
