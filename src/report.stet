// The year's report, which sets what sold beside what people came in for. It covers the weeks
// opened, which may be less than a year.
import ./demand { Demand }
import ./findings
import ./goods { Good, Usd }
import ./prose { columns, dollars, listed, paragraph }
import ./shop { Attempt, Shop }
import ./stock { Stock }

fn wants_and_sales(shop: Shop, demands: [(Good, Demand)]) -> Text {
  var rows: List<List<Text>> = [
    ["", "Came in", "", "Got", "Bought a", "Went", "Gave up", "Sold as a"],
    ["Good", "for", "Sold", "it", "substitute", "without", "the meal", "substitute"],
  ]
  for (good, want) in demands {
    figures: List<Int> = [
      want.wanted(),
      shop.stock.bin(good).sold,
      want.got,
      want.swapped,
      want.went_without,
      want.gave_up,
      want.stood_in,
    ]
    rows.push(["{good.name}"] + figures.map(figure => figure.with_commas()))
  }

  columns(rows)
}

data MealCounts { as_planned: Int, made_do: Int, abandoned: Int, at_supermarket: Int }

fn count_meals(shop: Shop) -> MealCounts {
  as_planned = shop.attempts.count(
    attempt => attempt.outcome is :cooked(picks) and picks.all(pick => pick.bought == pick.wanted)
  )
  abandoned = shop.attempts.count(attempt => attempt.is_abandoned())
  made_do = shop.attempts.size - as_planned - abandoned
  MealCounts { as_planned, made_do, abandoned, at_supermarket: shop.supermarket_meals }
}

fn MealCounts.total(self) -> Int { @as_planned + @made_do + @abandoned + @at_supermarket }

fn MealCounts.summary(self) -> Text {
  outcomes: List<Text> = [
    "you supplied {@as_planned.with_commas()} just as planned",
    "{@made_do.with_noun("was", "were")} made with what you had",
    "{@abandoned.with_noun("was", "were")} abandoned",
    "{@at_supermarket.with_commas()} went to the supermarket",
  ]
  "Of {@total().with_noun("meal")} in the neighborhood, {listed(outcomes)}."
}

table verdict(percent_as_planned: Int, has_chatted: Bool) -> Str {
  0..=14  | _     => "People are surprised to hear that the shop is still open."
  15..=29 | _     => "It's a handy shop, people say, if you don't mind what you get."
  30..=44 | true  => "Word is getting around that you listen."
  30..=44 | false => "Word is getting around that you're well stocked."
  45..=59 | _     => "People have started writing their lists with your shelves in mind."
  _       | _     => "The supermarket has sent someone to take notes."
}

fn stock_take(stock: Stock) -> Text {
  bins = Good.all.map(good => copy stock.bin(good))
  counts: List<Text> = [
    "{bins.sum(bin => bin.sold).with_noun("was", "were")} sold",
    "{bins.sum(bin => bin.thrown_out).with_noun("was", "were")} thrown out",
    "{bins.sum(bin => bin.on_shelf()).with_noun("is", "are")} on the shelf",
  ]
  "Of {bins.sum(bin => bin.delivered).with_noun("item")} delivered, {listed(counts)}."
}

// `unchanged_profit` is what the same weeks would have made with Aunt Vera's plan.
pub fn draw_up(shop: Shop, wages: Usd, unchanged_profit: Usd) -> Text {
  require shop.weeks_done() > 0

  // Only a player who has paid for a chat is said to listen.
  claim if result.ends_with("you listen.") { wages > 0 }

  weeks = shop.weeks_done()
  (heading, profit_label) = if shop.is_year_over() {
    ("THE YEAR'S REPORT", "Your profit for the year")
  } else {
    ("THE YEAR'S REPORT, after {weeks.with_noun("week")}", "Your profit so far")
  }

  demands = demand.ranked(shop.attempts)
  meals = count_meals(shop)

  // Wages are paid for every chat that's accepted, and for nothing else.
  has_chatted = wages > 0
  """
    {heading}
    {wants_and_sales(shop, demands)}

    {findings.sentences(shop, demands).join("\n")}

    {paragraph(meals.summary())}
    {paragraph(stock_take(shop.stock))}

    {profit_label}: {dollars(shop.books_since(1).profit() - wages)}, after {dollars(wages)} in wages.
    Had you changed nothing: {dollars(unchanged_profit)}.
    {verdict(100 * meals.as_planned / meals.total(), has_chatted)}
    """
}
