test "a search that counts words is charged for each at the rate, and can use up the budget" {
  var budget = PairBudget.of_work(100)
  budget.lend_as_words(30, (edit words) => {
    expect words.words_left == 4
    words.spend_on_numbers([linear.whole(7)])
  })

  expect budget.work_left == 40
  expect budget.lend_as_words(30, (edit words) => words.spend_on_numbers([
    linear.whole(7),
  ])) fails Spent {}
}
