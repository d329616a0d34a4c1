import ./game { Game }

// Tofu's figures all differ, so that none can pass for another: it has 4 inches, which hold 12,
// with 7 on the shelf.
fn tofu_shop(order: Size) -> (Plan, Stock) {
  var plan = Plan.empty(), stock = Stock.new()
  plan.share_shelf([(:tofu, 4)])
  plan.set_figures(:fixed, [(:tofu, order)])
  stock.deliver(:tofu, 8, week: 1, capacity: 12)
  stock.sell(:tofu)
  (plan, stock)
}

test "each figure is under its own heading" {
  (plan, stock) = tofu_shop(order: 10)
  shelf = whole_shelf(plan, stock)
  expect shelf.lines().filter(line => not line.ends_with(" 0")).join("\n") == """
    Good        Cost  Price  Keeps  Per inch  Inches  Holds  On shelf  Order
    tofu       $1.30  $3.20   2 wk         3       4     12         7     10
    Free shelf: 92 of 96 inches.
    To make room when the van comes, you'll throw out 5 tofu.
    """
}

test "a change brings a warning only if the leftovers and the order won't fit together" {
  order = each(5, 6)
  (plan, stock) = tofu_shop(order)
  warning = if order == 6 {
    "\nTo make room when the van comes, you'll throw out 1 tofu."
  } else {
    ""
  }

  expect changes(plan, stock, [:tofu]) == """
    tofu: 4 inches, room for 12, {order} a week on order.
    Free shelf: 92 of 96 inches.{warning}
    """
}

test "while a good is kept, its level has a column, and its order is what the next van brings" {
  var (plan, stock) = tofu_shop(order: 10)
  plan.set_figures(:kept, [(:tofu, 9), (:feta, 0)])
  shelf = whole_shelf(plan, stock)
  expect shelf.lines().filter(line => not line.ends_with(" 0      -")).join("\n") == """
    Good        Cost  Price  Keeps  Per inch  Inches  Holds  On shelf  Order  Level
    feta       $1.90  $4.20   3 wk         4       0      0         0      0      0
    tofu       $1.30  $3.20   2 wk         3       4     12         7      2      9
    Free shelf: 92 of 96 inches.
    """
}

test "a kept good brings a warning only if its leftovers no longer fit" {
  var (plan, stock) = tofu_shop(order: 10)
  plan.set_figures(:kept, [(:tofu, 12)])
  expect changes(plan, stock, [:tofu]) == """
    tofu: 4 inches, room for 12, kept at 12. The next van brings 5.
    Free shelf: 92 of 96 inches.
    """

  plan.share_shelf([(:tofu, 2)])
  expect changes(plan, stock, [:tofu]) == """
    tofu: 2 inches, room for 6, kept at 6. The next van brings 0.
    Free shelf: 94 of 96 inches.
    To make room when the van comes, you'll throw out 1 tofu.
    """
}

test "changes to the shelf and the orders are confirmed" {
  var game = Game.new(1)
  expect game.respond("shelf margarine 0 tofu 1") == """
    margarine: no shelf, and none on order.
    tofu: 1 inch, room for 3, none on order yet.
    Free shelf: 5 of 96 inches.
    """
  expect game.respond("order tofu 3").starts_with("tofu: 1 inch, room for 3, 3 a week on order.")
  expect game.respond("shelf")
    .lines()
    .any(
      line => line.words().list() == ["tofu", "$1.30", "$3.20", "2", "wk", "3", "1", "3", "0", "3"]
    )
}

test "a refused command is explained, and changes nothing" {
  var game = Game.new(1)
  before = game.respond("shelf")
  expect game.respond("shelf rice 0 tofu 5")
    == "That's 1 inch more than you have. Take some from another good."
  expect game.respond("order rice 1 tofu 5")
    == "There's room for 0 tofu. Give it more shelf before you order more."
  expect game.respond("order rice 1 tofu") == `Put a whole number after tofu, as in "tofu 4".`
  expect game.respond("shelf") == before
}

test "the shelf warns of exactly what the van will push out" {
  var game = Game.new(3)
  _ = game.respond("open")
  left = game.shop.stock.bin(:beans).on_shelf()
  expect left > 0
  expect game.respond("shelf beans 0").ends_with("you'll throw out {left} beans.")
  _ = game.respond("open")
  expect game.shop.books_since(2).thrown_out(:beans) == left
}
