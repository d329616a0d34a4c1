// Tofu's figures all differ, so that none can pass for another: it has 4 inches, which hold 12,
// with 7 on the shelf.
fn tofu_shop(order: Size) -> (Plan, Stock) {
  var plan = Plan.empty(), stock = Stock.new()
  plan.share_shelf([(:tofu, 4)])
  plan.set_figures(:fixed, [(:tofu, order)])
  stock.deliver(:tofu, 8, week: 1, capacity: 12)
  stock.sell(:tofu)
  (plan, stock)
}

test "each figure is under its own heading" {
  (plan, stock) = tofu_shop(order: 10)
  shelf = whole_shelf(plan, stock)
  expect shelf.lines().filter(line => not line.ends_with(" 0")).join("\n") == """
    Good        Cost  Price  Keeps  Per inch  Inches  Holds  On shelf  Order
    tofu       $1.30  $3.20   2 wk         3       4     12         7     10
    Free shelf: 92 of 96 inches.
    To make room when the van comes, you'll throw out 5 tofu.
    """
}

test "a change brings a warning only if the leftovers and the order won't fit together" {
  order = each(5, 6)
  (plan, stock) = tofu_shop(order)
  warning = if order == 6 {
    "\nTo make room when the van comes, you'll throw out 1 tofu."
  } else {
    ""
  }

  expect changes(plan, stock, [:tofu]) == """
    tofu: 4 inches, room for 12, {order} a week on order.
    Free shelf: 92 of 96 inches.{warning}
    """
}

test "while a good is kept, its level has a column, and its order is what the next van brings" {
  var (plan, stock) = tofu_shop(order: 10)
  plan.set_figures(:kept, [(:tofu, 9), (:feta, 0)])
  shelf = whole_shelf(plan, stock)
  expect shelf.lines().filter(line => not line.ends_with(" 0      -")).join("\n") == """
    Good        Cost  Price  Keeps  Per inch  Inches  Holds  On shelf  Order  Level
    feta       $1.90  $4.20   3 wk         4       0      0         0      0      0
    tofu       $1.30  $3.20   2 wk         3       4     12         7      2      9
    Free shelf: 92 of 96 inches.
    """
}

test "a kept good brings a warning only if its leftovers no longer fit" {
  var (plan, stock) = tofu_shop(order: 10)
  plan.set_figures(:kept, [(:tofu, 12)])
  expect changes(plan, stock, [:tofu]) == """
    tofu: 4 inches, room for 12, kept at 12. The next van brings 5.
    Free shelf: 92 of 96 inches.
    """

  plan.share_shelf([(:tofu, 2)])
  expect changes(plan, stock, [:tofu]) == """
    tofu: 2 inches, room for 6, kept at 6. The next van brings 0.
    Free shelf: 94 of 96 inches.
    To make room when the van comes, you'll throw out 1 tofu.
    """
}
