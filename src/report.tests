import ./aunt
import ./plan { Plan }

fn figures_in(line: Str) -> List<Int> {
  line.words().filter_map(word => word.replace(",", "").to_int())
}

fn numbers_after(report: Str, start: Str) -> List<Int> {
  (_, some(rest)) = report.cut_text(start) else panic("the report has that line")
  figures_in(rest.cut('.').0)
}

test "the printed figures agree with the stock, the recipes and each other" {
  seed = each(1, 2, 3)
  shop = Shop.after_a_year(seed, each(aunt.plan_for(seed), Plan.empty()))
  report = year_end(shop, wages: 0, unchanged_profit: 0)
  needs = shop.attempts.flat_map(attempt => attempt.meal.recipe())
  for good in Good.all {
    row = report.lines().first_where(line => line.starts_with("{good.name} "))
      else panic("each good has a row")
    [wanted, sold, got, swapped, went_without, gave_up, stood_in] =
      figures_in(row) else panic("seven figures")
    expect wanted == needs.count(need => need.first_choice == good)
    expect wanted == got + swapped + went_without + gave_up
    expect sold == shop.stock.bin(good).sold and sold == got + stood_in
    expect gave_up == shop.attempts.count(
      attempt => attempt.outcome is :abandoned(_)
        and attempt.meal.recipe().any(need => need.first_choice == good)
    )
  }

  [meals, as_planned, made_do, abandoned, away] =
    numbers_after(report, "\n\nOf ") else panic("five figures")
  expect meals
    == List
      .filled_by(52, at => shop.neighborhood.errands(at + 1).sum(errand => errand.meals.size))
      .sum()
  expect meals == as_planned + made_do + abandoned + away

  [delivered, sold, thrown_out, on_shelf] =
    numbers_after(report, ".\nOf ") else panic("four figures")
  expect delivered == sold + thrown_out + on_shelf
  expect sold == Good.all.sum(good => shop.stock.bin(good).sold)
}

test "the findings name the widest gaps, and only real ones" {
  demands: List<(Good, Demand)> = [
    (:butter, Demand { got: 5, swapped: 30, gave_up: 100 }),
    (:margarine, Demand { got: 2, stood_in: 30 }),
    (:onions, Demand { got: 900, gave_up: 300 }),
    (:feta, Demand { swapped: 2 }),
    (:rice, Demand { got: 90, stood_in: 3 }),
  ]
  expect most_flattered(demands)
    == "The register flattered margarine: you sold 32, but people came in for 2."
  expect most_hidden(demands) == "The register hid butter: people came in for 135, but you sold 5."
  expect most_flattered([(:rice, Demand { got: 9 })]) is none
  expect most_hidden([(:rice, Demand { got: 9 })]) is none
  expect most_abandoned([]) is none
}
