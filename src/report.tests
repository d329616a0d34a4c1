import ./aunt
import ./helpers { figures_in, row_for, some_of_everything }
import ./plan { Plan }
import ./shopping { Pick }

fn numbers_after(report: Str, start: Str) -> List<Int> {
  (_, some(rest)) = report.cut_text(start) else panic("the report has that line")
  figures_in(rest.cut('.').0)
}

// The picks for each meal that was cooked.
fn baskets(shop: Shop) -> List<List<Pick>> {
  shop.attempts.filter_map(attempt => if attempt.outcome is :cooked(picks) { picks } else { none })
}

test "the printed figures agree with the stock, the recipes and each other" {
  seed = each(1, 2, 3)
  weeks = each(1, 20, 52)
  shop = Shop.after_weeks(seed, each(aunt.plan_for(seed), Plan.empty()), weeks)
  report = draw_up(shop, wages: 0, unchanged_profit: 0)
  needs = shop.attempts.flat_map(attempt => attempt.meal.recipe())
  picks = baskets(shop).flat_map(basket => basket)
  for good in Good.all {
    row = row_for(good, report) else panic("each good has a row")
    [wanted, sold, got, swapped, went_without, gave_up, stood_in] =
      figures_in(row.join(" ")) else panic("seven figures")
    expect wanted == needs.count(need => need.first_choice == good)
    expect wanted == got + swapped + went_without + gave_up
    expect sold == shop.stock.bin(good).sold and sold == got + stood_in
    expect got == picks.count(pick => pick == Pick { wanted: good, bought: good })
    expect went_without == picks.count(pick => pick == Pick { wanted: good, bought: none })
    expect gave_up == shop.attempts.count(
      attempt => attempt.outcome is :abandoned(_)
        and attempt.meal.recipe().any(need => need.first_choice == good)
    )
  }

  [meals, as_planned, made_do, abandoned, away] =
    numbers_after(report, "\n\nOf ") else panic("five figures")
  expect meals
    == List
      .filled_by(weeks, at => shop.neighborhood.errands(at + 1).sum(errand => errand.meals.size))
      .sum()
  expect meals == as_planned + made_do + abandoned + away
  expect made_do == baskets(shop).count(basket => basket.any(pick => pick.bought != pick.wanted))
  expect as_planned == baskets(shop).size - made_do
  expect abandoned == shop.attempts.size - baskets(shop).size

  [delivered, sold, thrown_out, on_shelf] =
    numbers_after(report, ".\nOf ") else panic("four figures")
  expect delivered == sold + thrown_out + on_shelf
  expect sold == Good.all.sum(good => shop.stock.bin(good).sold)
  expect on_shelf == Good.all.sum(good => shop.stock.bin(good).on_shelf())
}

test "each figure is under its own heading" {
  want = Demand { got: 1000, swapped: 200, went_without: 30, gave_up: 4, stood_in: 5 }
  expect wants_and_sales(Shop.new(1), [(:tofu, want)]) == """
          Came in          Got    Bought a     Went   Gave up   Sold as a
    Good      for  Sold     it  substitute  without  the meal  substitute
    tofu    1,234     0  1,000         200       30         4           5
    """
}

test "the verdict goes by the share of all the neighborhood's meals that went as planned" {
  plan = some_of_everything()
  report = draw_up(Shop.after_weeks(each(1, 2, 3), plan, 52), wages: 0, unchanged_profit: 0)
  [meals, as_planned, ..] = numbers_after(report, "\n\nOf ") else panic("five figures")
  expect report.ends_with(verdict(100 * as_planned / meals, has_chatted: false))
  expect not report.ends_with(verdict(0, has_chatted: false))
}

test "the verdict changes every 15 points, up to 60" {
  percent = each(1..=100)
  has_chatted = each(false, true)
  expect (verdict(percent, has_chatted) != verdict(percent - 1, has_chatted))
    == (percent is 15 | 30 | 45 | 60)
}

test "a chat changes only the middle verdict" {
  percent = each(0..=100)
  expect (verdict(percent, has_chatted: true) != verdict(percent, has_chatted: false))
    == (30 <= percent < 45)
}

fn report_after(weeks: Size, seed: Int) -> Text {
  draw_up(Shop.after_weeks(seed, aunt.plan_for(seed), weeks), wages: 0, unchanged_profit: 0)
}

test "the heading and the profit say whether the year is over" {
  (weeks, heading, profit) = each(
    (1, "THE YEAR'S REPORT, after 1 week", "Your profit so far"),
    (2, "THE YEAR'S REPORT, after 2 weeks", "Your profit so far"),
    (51, "THE YEAR'S REPORT, after 51 weeks", "Your profit so far"),
    (52, "THE YEAR'S REPORT", "Your profit for the year"),
  )
  report = report_after(weeks, seed: 2)
  expect report.starts_with("{heading}\n") and report.contains("\n\n{profit}: ")
}

// Every word that follows a count has to be listed here, so that a new phrase can't go unchecked.
fn expect_words_to_agree_with_counts(text: Str) {
  words = text.words().list()
  for at in 1..words.size {
    if words[at - 1].ends_with(",") { continue }
    count = words[at - 1].trim_prefix("(").replace(",", "").to_int() else continue
    word = words[at].trim_chars(ascii_set(")."))
    if count == 1 {
      expect word is "week" | "time" | "meal" | "item" | "was" | "is" | "just" | "went"
    } else {
      expect word is "weeks" | "times" | "meals" | "items" | "were" | "are" | "just" | "went"
    }
  }
}

type Few = Int where 0 <= it <= 3

test "in a nearly empty shop's report, each word agrees with its count" (
  seed: Int,
  orders: List<(Good, Few)>,
) {
  var plan = Plan.empty()
  plan.share_shelf(Good.all.map(good => (good, 2)))
  for (good, count) in orders { plan.set_figures(:fixed, [(good, count)]) }
  report = draw_up(Shop.after_weeks(seed, plan, each(1, 2)), wages: 0, unchanged_profit: 0)
  (_, some(under_table)) = report.cut_text("\n\n") else panic("a blank line follows the table")
  expect_words_to_agree_with_counts("{report.lines()[0]}\n{under_table}")
}

fn each_count() -> Size { each(0, 1, 2, 21, 1001) }

test "each count of meals has its own verb" {
  meals = MealCounts {
    as_planned: each(0, 1, 2),
    made_do: each_count(),
    abandoned: each_count(),
    at_supermarket: each(0, 1, 2),
  }

  expect_words_to_agree_with_counts(meals.summary())
}

// No game sells just one item, since every recipe has two essentials.
test "each count of items has its own verb" {
  (sold, spoiled, left) = (each_count(), each_count(), each_count())
  var stock = Stock.new()
  stock.deliver(:rice, sold + left, week: 1, capacity: sold + left)
  stock.deliver(:bread, spoiled, week: 1, capacity: spoiled)
  for _ in 0..sold { stock.sell(:rice) }
  stock.throw_out_spoiled(week: 1)
  expect_words_to_agree_with_counts(stock_take(stock))
  expect stock_take(stock).contains(" 1 was sold, ") == (sold == 1)
}
