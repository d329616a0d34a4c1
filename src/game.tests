import ./goods { Good }
import ./helpers { Amount, EarlyWeek, Line, Move, Stretch, game_keeping, row_for }
import ./prose { dollars }

fn tape_in(reply: Str) -> Text { reply.cut_text("\n\n").0 }

test "opening for several weeks is the same as opening for each" {
  var at_once = Game.new(3), one_by_one = Game.new(3)
  expect at_once.respond("register") == "The register is empty. Open the shop first."
  reply = at_once.respond("open 14")
  for _ in 0..13 { _ = one_by_one.respond("open") }
  expect tape_in(one_by_one.respond("open")) == at_once.respond("register 1")
  expect one_by_one.respond(each("register", "register 14", "register 99")) == tape_in(reply)
  expect at_once.prompt() == "-- Week 15 of 52, summer. What now?"
}

test "the register goes back to week 1, however late in the year" {
  var game = Game.new(3)
  tape = tape_in(game.respond("open 51"))
  expect game.respond("register") == tape
}

test "the year ends after week 52" {
  var game = Game.new(3)
  _ = game.respond("open 51")
  expect not game.is_over()
  expect game.respond("open 9999").starts_with("THE REGISTER, week 52\n")
  expect game.is_over()
}

test "the report comes at the year's end, and charges for the chats" {
  var game = Game.new(3)
  expect not game.respond("open 51").contains("REPORT")
  _ = game.respond("chat")
  ending = game.respond("open")
  profit = game.shop.books_since(1).profit()
  expect ending.contains("year: {dollars(profit - 8)}, after $8.00 in wages.")
  expect ending.contains("Had you changed nothing: {dollars(profit)}.")
}

test "had you changed nothing, you'd have made what a player who changes nothing makes" {
  seed = each(1, 2)
  var idle = Game.new(seed), busy = Game.new(seed)
  _ = idle.respond("open 52")
  for line in ["open 3", "chat", "shelf cabbage 0 tofu 4", "order tofu 8"] {
    _ = busy.respond(line)
  }

  ending = busy.respond("open 49")

  idle_profit = idle.shop.books_since(1).profit()
  busy_profit = busy.shop.books_since(1).profit()
  expect busy_profit != idle_profit
  expect ending.contains("Your profit for the year: {dollars(busy_profit - 8)},")
  expect ending.contains("Had you changed nothing: {dollars(idle_profit)}.")
}

// Other tests work out these figures. This one keeps each of them beside the right words.
test "the report's closing words, for one whole game" {
  var game = Game.new(2)
  moves = ["open", "chat", "chat", "shelf cabbage 4 tofu 4 tortillas 4", "order tofu 8 tortillas 8"]
  for line in moves { _ = game.respond(line) }
  expect game.respond("open 51").lines().last_items(14).join("\n") == """
    The register flattered ketchup: you sold 511, but people came in for 23.
    The register hid spinach: people came in for 563, but you sold 0.
    The meal most often abandoned was a Greek salad (193 times).
    The cooking show's dish was tacos.

    Of 3,917 meals in the neighborhood, you supplied 563 just as planned, 1,169
    were made with what you had, 526 were abandoned and 1,659 went to the
    supermarket.
    Of 7,317 items delivered, 6,220 were sold, 972 were thrown out and 125 are on
    the shelf.

    Your profit for the year: $2,554.90, after $16.00 in wages.
    Had you changed nothing: $1,099.90.
    People are surprised to hear that the shop is still open.
    """
}

test "whatever is typed, the game reaches its report and fits 80 columns" (
  seed: Int,
  lines: List<Line>,
) {
  var game = Game.new(seed), reply = ""
  for line in lines + [Line.with_number(:open, 30), Line.with_number(:open, 30)] {
    if game.is_over() { break }
    reply = game.respond(line.text())
    if line is not :noise(_) { expect reply.lines().all(row => row.size <= 80) }
  }

  expect game.has_quit or reply.contains("THE YEAR'S REPORT")
}

// The amount that follows those words, such as -$1,234.50, in cents.
fn cents_after(reply: Str, words: Str) -> Int {
  (_, some(rest)) = reply.cut_text(words) else panic("the reply has those words")
  amount = rest.words().first() else panic("an amount follows them")
  amount.replace("$", "").replace(",", "").replace(".", "").to_int() else panic("it's a number")
}

// The register leaves out a good that didn't sell.
fn sold_on_tape(tape: Str, good: Good) -> Text {
  sales = tape.lines().filter(line => line.starts_with("  ")).join(" ").words().list()
  if sales.find(good.name) is some(at) { sales[at + 1] } else { "0" }
}

fn sold_in_report(report: Str, good: Good) -> Text {
  row = row_for(good, report) else panic("each good has a row")
  row[1].replace(",", "")
}

test "a quitter's report agrees with the register, apart from the wages" (
  seed: Int,
  weeks: Stretch,
  moves: List<Move>,
) {
  var game = Game.new(seed), wages = 0
  _ = game.respond("open {weeks}")
  for move in moves.first_items(31) {
    if game.respond(move.text()).starts_with("You pay $8.00") { wages += 800 }
  }

  tape = game.respond("register")
  report = game.respond("quit")
  expect game.is_over() and report.lines().all(line => line.size <= 80)
  for good in Good.all {
    expect sold_in_report(report, good) == sold_on_tape(tape, good)
  }

  expect cents_after(report, "Your profit so far: ") == cents_after(tape, "Profit: ") - wages
  expect cents_after(report.cut_text("Your profit").1 else "", ", after ") == wages
}

test "whenever a player who changed nothing quits, the two profits are equal" {
  var game = Game.new(each(2, 10))
  for _ in 1..=51 {
    _ = game.respond("open")
    report = (copy game).respond("quit")
    expect cents_after(report, "Your profit so far: ") == cents_after(report, "changed nothing: ")
  }
}

test "whatever a quitter changed, had they not, they'd have an idle player's register" (
  seed: Int,
  levels: List<(Good, Amount)>,
  weeks: EarlyWeek,
) {
  var idle = Game.new(seed), busy = game_keeping(seed, levels)
  _ = busy.respond("open {weeks}")
  _ = busy.respond("chat")
  expect cents_after(busy.respond("quit"), "Had you changed nothing: ")
    == cents_after(idle.respond("open {weeks}"), "Profit: ")
}

test "no share, order or level since the shop last opened changes the report" (
  seed: Int,
  weeks: Stretch,
  moves: List<Move>,
) {
  var game = Game.new(seed)
  _ = game.respond("open {weeks}")
  report = (copy game).respond("quit")
  for move in moves {
    if move is not :open | :chat { _ = game.respond(move.text()) }
  }

  expect game.respond("quit") == report
}
