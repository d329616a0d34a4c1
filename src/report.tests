// All of the report is tested here, apart from its findings, which are in findings.tests.
import ./aunt
import ./game { Game }
import ./helpers {
  Amount, EarlyWeek, Move, Stretch, figures_in, game_keeping, report_words_after, report_words_in,
  row_for, some_of_everything, well_stocked,
}
import ./plan { Plan }
import ./shopping { Pick }

// The heading and the figures.

fn numbers_after(report: Str, start: Str) -> List<Int> {
  (_, some(rest)) = report.cut_text(start) else panic("the report has that line")
  figures_in(rest.cut('.').0)
}

// The picks for each meal that was cooked.
fn baskets(shop: Shop) -> List<List<Pick>> {
  shop.attempts.filter_map(attempt => if attempt.outcome is :cooked(picks) { picks } else { none })
}

test "the printed figures agree with the stock, the recipes and each other" {
  seed = each(1, 2, 3)
  weeks = each(1, 20, 52)
  shop = Shop.after_weeks(seed, each(aunt.plan_for(seed), Plan.empty()), weeks)
  report = draw_up(shop, wages: 0, unchanged_profit: 0)
  needs = shop.attempts.flat_map(attempt => attempt.meal.recipe())
  picks = baskets(shop).flat_map(basket => basket)
  for good in Good.all {
    row = row_for(good, report) else panic("each good has a row")
    [wanted, sold, got, swapped, went_without, gave_up, stood_in] =
      figures_in(row.join(" ")) else panic("seven figures")
    expect wanted == needs.count(need => need.first_choice == good)
    expect wanted == got + swapped + went_without + gave_up
    expect sold == shop.stock.bin(good).sold and sold == got + stood_in
    expect got == picks.count(pick => pick == Pick { wanted: good, bought: good })
    expect went_without == picks.count(pick => pick == Pick { wanted: good, bought: none })
    expect gave_up == shop.attempts.count(
      attempt => attempt.outcome is :abandoned(_)
        and attempt.meal.recipe().any(need => need.first_choice == good)
    )
  }

  [meals, as_planned, made_do, abandoned, away] =
    numbers_after(report, "\n\nOf ") else panic("five figures")
  expect meals
    == List
      .filled_by(weeks, at => shop.neighborhood.errands(at + 1).sum(errand => errand.meals.size))
      .sum()
  expect meals == as_planned + made_do + abandoned + away
  expect made_do == baskets(shop).count(basket => basket.any(pick => pick.bought != pick.wanted))
  expect as_planned == baskets(shop).size - made_do
  expect abandoned == shop.attempts.size - baskets(shop).size

  [delivered, sold, thrown_out, on_shelf] =
    numbers_after(report, ".\nOf ") else panic("four figures")
  expect delivered == sold + thrown_out + on_shelf
  expect sold == Good.all.sum(good => shop.stock.bin(good).sold)
  expect on_shelf == Good.all.sum(good => shop.stock.bin(good).on_shelf())
}

test "each figure is under its own heading" {
  want = Demand { got: 1000, swapped: 200, went_without: 30, gave_up: 4, stood_in: 5 }
  expect wants_and_sales(Shop.new(1), [(:tofu, want)]) == """
          Came in          Got    Bought a     Went   Gave up   Sold as a
    Good      for  Sold     it  substitute  without  the meal  substitute
    tofu    1,234     0  1,000         200       30         4           5
    """
}

fn report_after(weeks: Size, seed: Int) -> Text {
  draw_up(Shop.after_weeks(seed, aunt.plan_for(seed), weeks), wages: 0, unchanged_profit: 0)
}

test "the heading and the profit say whether the year is over" {
  (weeks, heading, profit) = each(
    (1, "THE YEAR'S REPORT, after 1 week", "Your profit so far"),
    (2, "THE YEAR'S REPORT, after 2 weeks", "Your profit so far"),
    (51, "THE YEAR'S REPORT, after 51 weeks", "Your profit so far"),
    (52, "THE YEAR'S REPORT", "Your profit for the year"),
  )
  report = report_after(weeks, seed: 2)
  expect report.starts_with("{heading}\n") and report.contains("\n\n{profit}: ")
}

// The words that follow a count.

// Every word that follows a count has to be listed here, so that a new phrase can't go unchecked.
fn expect_words_to_agree_with_counts(text: Str) {
  words = text.words().list()
  for at in 1..words.size {
    if words[at - 1].ends_with(",") { continue }
    count = words[at - 1].trim_prefix("(").replace(",", "").to_int() else continue
    word = words[at].trim_chars(ascii_set(")."))
    if count == 1 {
      expect word is "week" | "time" | "meal" | "item" | "was" | "is" | "just" | "went"
    } else {
      expect word is "weeks" | "times" | "meals" | "items" | "were" | "are" | "just" | "went"
    }
  }
}

type Few = Int where 0 <= it <= 3

test "in a nearly empty shop's report, each word agrees with its count" (
  seed: Int,
  orders: List<(Good, Few)>,
) {
  var plan = Plan.empty()
  plan.share_shelf(Good.all.map(good => (good, 2)))
  for (good, count) in orders { plan.set_figures(:fixed, [(good, count)]) }
  report = draw_up(Shop.after_weeks(seed, plan, each(1, 2)), wages: 0, unchanged_profit: 0)
  (_, some(under_table)) = report.cut_text("\n\n") else panic("a blank line follows the table")
  expect_words_to_agree_with_counts("{report.lines()[0]}\n{under_table}")
}

fn each_count() -> Size { each(0, 1, 2, 21, 1001) }

test "each count of meals has its own verb" {
  meals = MealCounts {
    as_planned: each(0, 1, 2),
    made_do: each_count(),
    abandoned: each_count(),
    at_supermarket: each(0, 1, 2),
  }

  expect_words_to_agree_with_counts(meals.summary())
}

// No game sells just one item, since every recipe has two essentials.
test "each count of items has its own verb" {
  (sold, spoiled, left) = (each_count(), each_count(), each_count())
  var stock = Stock.new()
  stock.deliver(:rice, sold + left, week: 1, capacity: sold + left)
  stock.deliver(:bread, spoiled, week: 1, capacity: spoiled)
  for _ in 0..sold { stock.sell(:rice) }
  stock.throw_out_spoiled(week: 1)
  expect_words_to_agree_with_counts(stock_take(stock))
  expect stock_take(stock).contains(" 1 was sold, ") == (sold == 1)
}

// A new game in which only these goods are ordered.
fn ordering_only(seed: Int, orders: Str) -> Game {
  var game = Game.new(seed)
  for good in Good.all { _ = game.respond("order {good.name} 0") }
  _ = game.respond("order {orders}")
  game
}

// The paragraphs that count the meals and the items.
fn tallies_in(words: Str) -> Text {
  (_, some(rest)) = words.cut_text("\n\nOf ") else panic("the meals are counted")
  "Of {rest.cut_text("\n\n").0}"
}

test "one item was delivered, and is on the shelf" {
  expect tallies_in(report_words_after(ordering_only(2, "pasta 1"), ["open", "quit"])) == """
    Of 72 meals in the neighborhood, you supplied 0 just as planned, 0 were made
    with what you had, 47 were abandoned and 25 went to the supermarket.
    Of 1 item delivered, 0 were sold, 0 were thrown out and 1 is on the shelf.
    """
}

test "one meal was made, and one item was thrown out" {
  game = ordering_only(0, "bread 1 eggs 1 margarine 1")
  expect tallies_in(report_words_after(game, ["open", "quit"])) == """
    Of 77 meals in the neighborhood, you supplied 0 just as planned, 1 was made
    with what you had, 32 were abandoned and 44 went to the supermarket.
    Of 3 items delivered, 2 were sold, 1 was thrown out and 0 are on the shelf.
    """
}

test "one meal was abandoned" {
  expect tallies_in(report_words_after(well_stocked(17), ["open", "quit"])) == """
    Of 70 meals in the neighborhood, you supplied 28 just as planned, 9 were made
    with what you had, 1 was abandoned and 32 went to the supermarket.
    Of 256 items delivered, 135 were sold, 16 were thrown out and 105 are on the
    shelf.
    """
}

test "Aunt Vera's first week can leave a count of one" {
  (seed, phrase) = each((1, " 1 is on the shelf"), (13, " 1 was thrown out"))
  expect report_words_after(Game.new(seed), ["open", "quit"]).replace("\n", " ").contains(phrase)
}

// The two profits, and what a quitter is told.

test "the report comes at the year's end, and charges for the chats" {
  var game = Game.new(3)
  expect not game.respond("open 51").contains("REPORT")
  _ = game.respond("chat")
  ending = game.respond("open")
  profit = game.shop.books_since(1).profit()
  expect ending.contains("year: {dollars(profit - 8)}, after $8.00 in wages.")
  expect ending.contains("Had you changed nothing: {dollars(profit)}.")
}

test "had you changed nothing, you'd have made what a player who changes nothing makes" {
  seed = each(1, 2)
  var idle = Game.new(seed), busy = Game.new(seed)
  _ = idle.respond("open 52")
  for line in ["open 3", "chat", "shelf cabbage 0 tofu 4", "order tofu 8"] {
    _ = busy.respond(line)
  }

  ending = busy.respond("open 49")

  idle_profit = idle.shop.books_since(1).profit()
  busy_profit = busy.shop.books_since(1).profit()
  expect busy_profit != idle_profit
  expect ending.contains("Your profit for the year: {dollars(busy_profit - 8)},")
  expect ending.contains("Had you changed nothing: {dollars(idle_profit)}.")
}

// Other tests work out these figures. This one keeps each of them beside the right words.
test "the report's closing words, for one whole game" {
  var game = Game.new(2)
  moves = ["open", "chat", "chat", "shelf cabbage 4 tofu 4 tortillas 4", "order tofu 8 tortillas 8"]
  for line in moves { _ = game.respond(line) }
  expect game.respond("open 51").lines().last_items(14).join("\n") == """
    The register flattered ketchup: you sold 511, but people came in for 23.
    The register hid spinach: people came in for 563, but you sold 0.
    The meal most often abandoned was a Greek salad (193 times).
    The cooking show's dish was tacos.

    Of 3,917 meals in the neighborhood, you supplied 563 just as planned, 1,169
    were made with what you had, 526 were abandoned and 1,659 went to the
    supermarket.
    Of 7,317 items delivered, 6,220 were sold, 972 were thrown out and 125 are on
    the shelf.

    Your profit for the year: $2,554.90, after $16.00 in wages.
    Had you changed nothing: $1,099.90.
    People are surprised to hear that the shop is still open.
    """
}

// The amount that follows those words, such as -$1,234.50, in cents.
fn cents_after(reply: Str, words: Str) -> Int {
  (_, some(rest)) = reply.cut_text(words) else panic("the reply has those words")
  amount = rest.words().first() else panic("an amount follows them")
  amount.replace("$", "").replace(",", "").replace(".", "").to_int() else panic("it's a number")
}

// The register leaves out a good that didn't sell.
fn sold_on_tape(tape: Str, good: Good) -> Text {
  sales = tape.lines().filter(line => line.starts_with("  ")).join(" ").words().list()
  if sales.find(good.name) is some(at) { sales[at + 1] } else { "0" }
}

fn sold_in_report(report: Str, good: Good) -> Text {
  row = row_for(good, report) else panic("each good has a row")
  row[1].replace(",", "")
}

test "a quitter's report agrees with the register, apart from the wages" (
  seed: Int,
  weeks: Stretch,
  moves: List<Move>,
) {
  var game = Game.new(seed), wages = 0
  _ = game.respond("open {weeks}")
  for move in moves.first_items(31) {
    if game.respond(move.text()).starts_with("You pay $8.00") { wages += 800 }
  }

  tape = game.respond("register")
  report = game.respond("quit")
  expect game.is_over() and report.lines().all(line => line.size <= 80)
  for good in Good.all {
    expect sold_in_report(report, good) == sold_on_tape(tape, good)
  }

  expect cents_after(report, "Your profit so far: ") == cents_after(tape, "Profit: ") - wages
  expect cents_after(report.cut_text("Your profit").1 else "", ", after ") == wages
}

test "whenever a player who changed nothing quits, the two profits are equal" {
  var game = Game.new(each(2, 10))
  for _ in 1..=51 {
    _ = game.respond("open")
    report = (copy game).respond("quit")
    expect cents_after(report, "Your profit so far: ") == cents_after(report, "changed nothing: ")
  }
}

test "whatever a quitter changed, had they not, they'd have an idle player's register" (
  seed: Int,
  levels: List<(Good, Amount)>,
  weeks: EarlyWeek,
) {
  var idle = Game.new(seed), busy = game_keeping(seed, levels)
  _ = busy.respond("open {weeks}")
  _ = busy.respond("chat")
  expect cents_after(busy.respond("quit"), "Had you changed nothing: ")
    == cents_after(idle.respond("open {weeks}"), "Profit: ")
}

test "no share, order or level since the shop last opened changes the report" (
  seed: Int,
  weeks: Stretch,
  moves: List<Move>,
) {
  var game = Game.new(seed)
  _ = game.respond("open {weeks}")
  report = (copy game).respond("quit")
  for move in moves {
    if move is not :open | :chat { _ = game.respond(move.text()) }
  }

  expect game.respond("quit") == report
}

// The closing line.

test "the verdict goes by the share of all the neighborhood's meals that went as planned" {
  plan = some_of_everything()
  report = draw_up(Shop.after_weeks(each(1, 2, 3), plan, 52), wages: 0, unchanged_profit: 0)
  [meals, as_planned, ..] = numbers_after(report, "\n\nOf ") else panic("five figures")
  expect report.ends_with(verdict(100 * as_planned / meals, has_chatted: false))
  expect not report.ends_with(verdict(0, has_chatted: false))
}

test "the verdict changes every 15 points, up to 60" {
  percent = each(1..=100)
  has_chatted = each(false, true)
  expect (verdict(percent, has_chatted) != verdict(percent - 1, has_chatted))
    == (percent is 15 | 30 | 45 | 60)
}

test "a chat changes only the middle verdict" {
  percent = each(0..=100)
  expect (verdict(percent, has_chatted: true) != verdict(percent, has_chatted: false))
    == (30 <= percent < 45)
}

test "a year without a chat earns a name for being well stocked, and not for listening" {
  expect report_words_after(well_stocked(0), ["open 52"]) == """
    The register flattered chicken: you sold 347, but people came in for 123.
    The register hid onions: people came in for 1,867, but you sold 624.
    The meal most often abandoned was a stew (165 times).
    The cooking show's dish was a Greek salad.

    Of 3,877 meals in the neighborhood, you supplied 1,372 just as planned, 1,031
    were made with what you had, 593 were abandoned and 881 went to the
    supermarket.
    Of 9,255 items delivered, 8,394 were sold, 760 were thrown out and 101 are on
    the shelf.

    Your profit for the year: $7,376.40, after $0.00 in wages.
    Had you changed nothing: $514.10.
    Word is getting around that you're well stocked.
    """
}

test "a refused chat isn't listening" {
  expect report_words_after(well_stocked(17), ["chat", "open", "quit"])
    .ends_with("\nWord is getting around that you're well stocked.")
}

test "one paid chat is listening, even if it came after the shop last opened" {
  expect report_words_after(well_stocked(10), ["open", "chat", "quit"])
    .ends_with("\nWord is getting around that you listen.")
}

// These leave the plan alone, so a well stocked shop stays so.
type Routine = open | chat | notes

test "the closing line goes by the share of meals as planned, and by whether a chat was paid for" (
  seed: Int,
  routines: List<Routine>,
) {
  var game = well_stocked(seed), has_paid = false
  for routine in routines.first_items(6) + [Routine.open] + routines.last_items(1) {
    if game.respond(routine.name).starts_with("You pay") { has_paid = true }
  }

  words = report_words_in(game.respond(each("quit", "open 52")))
  (_, some(sentence)) = words.cut_text("Of ") else panic("the meals are counted")
  [meals, as_planned, ..] = figures_in(sentence) else panic("five figures")
  closing_line = match 100 * as_planned / meals {
    0..=14 => "People are surprised to hear that the shop is still open."
    15..=29 => "It's a handy shop, people say, if you don't mind what you get."
    30..=44 if has_paid => "Word is getting around that you listen."
    30..=44 => "Word is getting around that you're well stocked."
    45..=59 => "People have started writing their lists with your shelves in mind."
    else => "The supermarket has sent someone to take notes."
  }

  expect words.ends_with("\n{closing_line}")
  expect has_paid or not words.contains("listen")
}
