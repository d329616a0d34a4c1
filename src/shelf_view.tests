// Tofu's figures all differ, so that none can pass for another: it has 4 inches, which hold 12,
// with 7 on the shelf.
fn tofu_shop(order: Size) -> (Plan, Stock) {
  var plan = Plan.empty(), stock = Stock.new()
  plan.share_shelf([(:tofu, 4)])
  plan.set_orders([(:tofu, order)])
  stock.deliver(:tofu, 8, week: 1, capacity: 12)
  stock.sell(:tofu)
  (plan, stock)
}

test "each figure is under its own heading" {
  (plan, stock) = tofu_shop(order: 10)
  shelf = whole_shelf(plan, stock)
  expect shelf.lines().filter(line => not line.ends_with(" 0")).join("\n") == """
    Good        Cost  Price  Keeps  Per inch  Inches  Holds  On shelf  Order
    tofu       $1.30  $3.20   2 wk         3       4     12         7     10
    Free shelf: 92 of 96 inches.
    To make room when the van comes, you'll throw out 5 tofu.
    """
}

test "a change brings a warning only if the leftovers and the order won't fit together" {
  order = each(5, 6)
  (plan, stock) = tofu_shop(order)
  warning = if order == 6 {
    "\nTo make room when the van comes, you'll throw out 1 tofu."
  } else {
    ""
  }

  expect changes(plan, stock, [:tofu]) == """
    tofu: 4 inches, room for 12, {order} a week on order.
    Free shelf: 92 of 96 inches.{warning}
    """
}
