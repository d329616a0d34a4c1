import ./game { Game }
import ./helpers { Amount, Figure, Line, game_keeping }

test "the shelf can be filled to the last inch, and no further" {
  var plan = Plan.empty()
  plan.share_shelf([(:rice, 90), (:tofu, 6)])
  expect plan.share_shelf([(:feta, 2)]) fails :shelf_too_short(2)
  expect plan.inches(:feta) == 0
}

test "one good can take what another gives up, in either order" {
  var plan = Plan.empty()
  plan.share_shelf([(:rice, 96)])
  plan.share_shelf([(:tofu, 6), (:rice, 90)])
  expect (plan.inches(:tofu), plan.inches(:rice)) == (6, 90)
}

test "an order has to fit its shelf, or none of the orders change" {
  var plan = Plan.empty()
  plan.share_shelf([(:rice, 2), (:eggs, 2)])
  plan.set_figures(:fixed, [(:rice, 6)])
  expect plan.set_figures(:fixed, [(:rice, 1), (:eggs, 5)]) fails :figure_too_large(:eggs, 4)
  expect (plan.figure(:rice), plan.figure(:eggs)) == (6, 0)
}

test "an order is cut when its shelf shrinks, and grows back as far as what was chosen" {
  var plan = Plan.empty()
  plan.share_shelf([(:rice, 4)])
  plan.set_figures(:fixed, [(:rice, 10)])
  for (inches, order) in [(2, 6), (0, 0), (3, 9), (4, 10), (96, 10)] {
    plan.share_shelf([(:rice, Inches(inches))])
    expect plan.figure(:rice) == order
  }
}

test "an order doesn't grow back once its cut is final" {
  var plan = Plan.empty()
  plan.share_shelf([(:rice, 4)])
  plan.set_figures(:fixed, [(:rice, 10)])
  plan.share_shelf([(:rice, 2)])
  plan.make_cuts_final()
  expect plan.figure(:rice) == 6
  plan.share_shelf([(:rice, 4)])
  expect plan.figure(:rice) == 6
}

test "a kept good's order is its level less its leftovers, and never below 0" {
  (left, order) = each((0, 10), (4, 6), (10, 0), (11, 0))
  var plan = Plan.empty(), stock = Stock.new()
  plan.share_shelf([(:rice, 4)])
  stock.deliver(:rice, left, week: 1, capacity: 12)
  plan.set_figures(:kept, [(:rice, 10)])
  expect plan.order(:rice, stock) == order
  plan.set_figures(:fixed, [(:rice, 9)])
  expect plan.order(:rice, stock) == 9
}

test "a level has to fit its shelf, or no good becomes kept" {
  var plan = Plan.empty()
  plan.share_shelf([(:rice, 2), (:eggs, 2)])
  before = copy plan
  expect plan.set_figures(:kept, [(:rice, 6), (:eggs, 5)]) fails :figure_too_large(:eggs, 4)
  expect plan == before
}

test "a good stays kept with no shelf, even once the cut is final" {
  var plan = Plan.empty()
  plan.share_shelf([(:rice, 4)])
  plan.set_figures(:kept, [(:rice, 10)])
  plan.share_shelf([(:rice, 0)])
  plan.make_cuts_final()
  plan.share_shelf([(:rice, 4)])
  expect (plan.supply(:rice), plan.figure(:rice)) == (:kept, 0)
}

test "moving shelf space around and putting it back leaves the game as it was" (
  seed: Int,
  levels: List<(Good, Amount)>,
  earlier: List<Line>,
  shares: List<(Good, Figure)>,
) {
  var game = game_keeping(seed, levels)
  for line in earlier {
    if not game.is_over() { _ = game.respond(line.text()) }
  }

  if game.is_over() { return }
  untouched = copy game
  for (good, inches) in shares { _ = game.respond("shelf {good.name} {inches}") }
  put_back = Good.all.map(good => "{good.name} {untouched.plan.inches(good)}")
  _ = game.respond("shelf {put_back.join(" ")}")
  expect game.plan == untouched.plan
  expect game.respond("open 2") == (copy untouched).respond("open 2")
}

test "a slip with the eggs costs nothing over the year, unless the shop opens on it" {
  var game = Game.new(2)
  opens_on_it = each(false, true)
  _ = game.respond("shelf eggs 0")
  if opens_on_it { _ = game.respond("open") }
  _ = game.respond("shelf eggs 7")
  profit = if opens_on_it { "$715.70" } else { "$1,099.90" }
  expect game.respond("open 52").contains("Your profit for the year: {profit},")
}
