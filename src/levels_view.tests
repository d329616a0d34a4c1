import ./goods { Good }
import ./helpers { Amount, Figure, Stretch, game_keeping, row_for }
import ./shop { Shop }

// Delivered, sold, thrown out and weeks sold out, or none if the reply has no such row.
fn kept_row(reply: Str, good: Good) -> List<Int>? {
  rows = (try reply.cut_text("Weeks sold out\n").1).cut_text("\n\n").0
  row = try row_for(good, rows)
  row[1..].map(cell => cell.to_int() else panic("the figures are plain numbers"))
}

fn expect_same_shop(shop: Shop, other: Shop) {
  expect shop.attempts == other.attempts and shop.goodwill == other.goodwill
  expect (shop.weeks_done(), shop.visits, shop.supermarket_meals)
    == (other.weeks_done(), other.visits, other.supermarket_meals)
  for week in 1..=shop.weeks_done() { expect shop.books_since(week) == other.books_since(week) }
}

test "with kept goods, a long open does what single ones do, and its table adds up theirs" (
  seed: Int,
  levels: List<(Good, Amount)>,
  shares: List<(Good, Figure)>,
  weeks: Stretch,
) {
  var at_once = game_keeping(seed, levels)
  _ = at_once.respond("open 2")
  for (good, inches) in shares { _ = at_once.respond("shelf {good.name} {inches}") }
  var one_by_one = copy at_once

  reply = at_once.respond("open {weeks}")
  replies = List.filled_by(weeks, _ => one_by_one.respond("open"))
  expect at_once.plan == one_by_one.plan
  expect_same_shop(at_once.shop, one_by_one.shop)
  for good in Good.all {
    rows = replies.filter_map(single => kept_row(single, good))
    totals = List.filled_by(4, column => rows.sum(row => row[column]))
    expect kept_row(reply, good) == if at_once.plan.supply(good) is :kept { totals } else { none }
  }
}
