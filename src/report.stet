// The year's report, which sets what sold beside what people came in for. It covers the weeks
// opened, which may be less than a year.
import ./calendar { Week }
import ./cooking_show { CookingShow }
import ./demand { Demand }
import ./goods { Good, Usd }
import ./meals { Meal }
import ./prose { columns, dollars, listed, paragraph }
import ./shop { Attempt, Shop }
import ./stock { Stock }

fn wants_and_sales(shop: Shop, demands: [(Good, Demand)]) -> Text {
  var rows: List<List<Text>> = [
    ["", "Came in", "", "Got", "Bought a", "Went", "Gave up", "Sold as a"],
    ["Good", "for", "Sold", "it", "substitute", "without", "the meal", "substitute"],
  ]
  for (good, want) in demands {
    figures: List<Int> = [
      want.wanted(),
      shop.stock.bin(good).sold,
      want.got,
      want.swapped,
      want.went_without,
      want.gave_up,
      want.stood_in,
    ]
    rows.push(["{good.name}"] + figures.map(figure => figure.with_commas()))
  }

  columns(rows)
}

// The good whose sales most overstated its demand.
fn most_flattered(demands: [(Good, Demand)]) -> Text? {
  flattered = demands.filter(((_, want)) => want.sold() > want.wanted())
  (good, want) = try flattered.max_by(((_, want)) => want.sold() - want.wanted())
  sold = want.sold().with_commas()
  "The register flattered {good.name}: you sold {sold}, but people came in for {want.wanted().with_commas()}."
}

// The good whose sales most understated its demand. This goes by proportion, or it would always be
// a best seller. One sale a week is added, so that a good that hardly anyone wanted doesn't win.
fn most_hidden(demands: [(Good, Demand)], weeks: Size) -> Text? {
  hidden = demands.filter(((_, want)) => want.sold() < want.wanted())
  (good, want) = try hidden.max_by(((_, want)) => F64(want.wanted()) / F64(want.sold() + weeks))
  sold = want.sold().with_commas()
  "The register hid {good.name}: people came in for {want.wanted().with_commas()}, but you sold {sold}."
}

fn is_abandoned(attempt: Attempt) -> Bool { attempt.outcome is :abandoned(_) }

spec fn times_abandoned(meal: Meal, attempts: [Attempt]) -> Int {
  attempts.count(attempt => attempt.meal == meal and attempt.outcome is :abandoned(_))
}

// Each of these meals was abandoned that many times. They're in the cookbook's order.
data MostAbandoned { meals: List<Meal>, times: Int }

fn find_most_abandoned(attempts: [Attempt]) -> MostAbandoned? {
  claim (result is none) == every meal: Meal { times_abandoned(meal, attempts) == 0 }

  // Each meal that's named was abandoned that often, and every other one less often.
  claim if result is some(most) {
    most.meals.size > 0 and every meal: Meal {
      times = times_abandoned(meal, attempts)
      if most.meals.has(meal) { times == most.times } else { times < most.times }
    }
  }

  counts = Meal.all.map(
    meal => (meal, attempts.count(attempt => attempt.meal == meal and is_abandoned(attempt)))
  )
  (_, times) = try counts.max_by(count => count.1)
  if times == 0 { return none }
  MostAbandoned { meals: counts.filter(count => count.1 == times).map(count => count.0), times }
}

fn most_abandoned(attempts: [Attempt]) -> Text? {
  most = try find_most_abandoned(attempts)
  titles = listed(most.meals.map(meal => "{meal.title}"))
  times = most.times.with_noun("time", "times")
  if most.meals.size == 1 {
    return "The meal most often abandoned was {titles} ({times})."
  }

  paragraph("The meals most often abandoned were {titles} ({times} each).")
}

// The report tells only what happened, so it says nothing of a show that's still to come.
fn show_dish(cooking_show: CookingShow, weeks: Size) -> Text? {
  claim (result is not none) == any week: Week { week <= weeks and cooking_show.is_on(week) }

  if cooking_show.news(1, weeks) is none { return none }
  "The cooking show's dish was {cooking_show.dish.title}."
}

data MealCounts { as_planned: Int, made_do: Int, abandoned: Int, at_supermarket: Int }

fn count_meals(shop: Shop) -> MealCounts {
  as_planned = shop.attempts.count(
    attempt => attempt.outcome is :cooked(picks) and picks.all(pick => pick.bought == pick.wanted)
  )
  abandoned = shop.attempts.count(is_abandoned)
  made_do = shop.attempts.size - as_planned - abandoned
  MealCounts { as_planned, made_do, abandoned, at_supermarket: shop.supermarket_meals }
}

fn MealCounts.total(self) -> Int { @as_planned + @made_do + @abandoned + @at_supermarket }

fn MealCounts.summary(self) -> Text {
  outcomes: List<Text> = [
    "you supplied {@as_planned.with_commas()} just as planned",
    "{@made_do.with_noun("was", "were")} made with what you had",
    "{@abandoned.with_noun("was", "were")} abandoned",
    "{@at_supermarket.with_commas()} went to the supermarket",
  ]
  "Of {@total().with_noun("meal")} in the neighborhood, {listed(outcomes)}."
}

table verdict(percent_as_planned: Int, has_chatted: Bool) -> Str {
  0..=14  | _     => "People are surprised to hear that the shop is still open."
  15..=29 | _     => "It's a handy shop, people say, if you don't mind what you get."
  30..=44 | true  => "Word is getting around that you listen."
  30..=44 | false => "Word is getting around that you're well stocked."
  45..=59 | _     => "People have started writing their lists with your shelves in mind."
  _       | _     => "The supermarket has sent someone to take notes."
}

fn stock_take(stock: Stock) -> Text {
  bins = Good.all.map(good => copy stock.bin(good))
  counts: List<Text> = [
    "{bins.sum(bin => bin.sold).with_noun("was", "were")} sold",
    "{bins.sum(bin => bin.thrown_out).with_noun("was", "were")} thrown out",
    "{bins.sum(bin => bin.on_shelf()).with_noun("is", "are")} on the shelf",
  ]
  "Of {bins.sum(bin => bin.delivered).with_noun("item")} delivered, {listed(counts)}."
}

// `unchanged_profit` is what the same weeks would have made with Aunt Vera's plan.
pub fn so_far(shop: Shop, wages: Usd, unchanged_profit: Usd) -> Text {
  require shop.weeks_done() > 0

  // Only a player who has paid for a chat is said to listen.
  claim if result.ends_with("you listen.") { wages > 0 }

  weeks = shop.weeks_done()
  (heading_end, period) = if shop.is_year_over() {
    ("", "for the year")
  } else {
    (", after {weeks.with_noun("week")}", "so far")
  }

  demands = demand.ranked(shop.attempts)
  findings: List<Text?> = [
    most_flattered(demands),
    most_hidden(demands, weeks),
    most_abandoned(shop.attempts),
    show_dish(shop.neighborhood.cooking_show, weeks),
  ]
  meals = count_meals(shop)
  """
    THE YEAR'S REPORT{heading_end}
    {wants_and_sales(shop, demands)}

    {findings.filter_map(finding => finding).join("\n")}

    {paragraph(meals.summary())}
    {paragraph(stock_take(shop.stock))}

    Your profit {period}: {dollars(shop.books_since(1).profit() - wages)}, after {dollars(wages)} in wages.
    Had you changed nothing: {dollars(unchanged_profit)}.
    {verdict(100 * meals.as_planned / meals.total(), has_chatted: wages > 0)}
    """
}
