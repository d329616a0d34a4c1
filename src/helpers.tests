// What several files of tests share: ways to read a reply, to stock a shop and to draw moves.
import ./game { Game }
import ./goods { Good }
import ./plan { Inches, Plan }

// The whole numbers in some text, in order.
pub fn figures_in(line: Str) -> List<Int> {
  line.words().filter_map(word => word.replace(",", "").to_int())
}

// The cells after a good's name, in the first row that begins with it.
pub fn row_for(good: Good, rows: Str) -> List<Text>? {
  row = try rows.lines().first_where(line => line.starts_with("{good.name} "))
  row.words().list()[1..].map(cell => "{cell}")
}

// Each speaker's name and words, from the reply to a chat.
pub fn speeches_in(reply: Str) -> List<(Text, Text)> {
  var speeches = List<(Text, Text)>()
  unwrapped = reply.replace("\n    ", " ")
  for line in unwrapped.lines()[1..] {
    (name, some(words)) = line.cut_text(": ") else panic("a speech begins with a name")
    speeches.push((name, words))
  }

  speeches
}

// Orders all that each of those shares holds, every week.
pub fn full_shelves(shares: [(Good, Inches)]) -> Plan {
  var plan = Plan.empty()
  plan.share_shelf(shares)
  plan.set_figures(:fixed, Good.all.map(good => (good, plan.capacity(good))))
  plan
}

// Stocks all twenty goods, and gives more shelf to the bulkiest.
pub fn some_of_everything() -> Plan {
  full_shelves(Good.all.map(good => (good, if good.per_inch == 2 { 6 } else { 4 })))
}

// With few goods, steps often name the same one. Aunt Vera stocks the first two.
pub table FewGoods | good: Good {
  eggs             | :eggs
  onions           | :onions
  tofu             | :tofu
}

pub type Figure = Int where 0 <= it <= 10

// A well formed command that may change the game.
pub type Move =
  | share(FewGoods, Figure)
  | order(FewGoods, Figure)
  | keep(FewGoods, Figure)
  | open
  | chat

pub fn Move.text(self) -> Text {
  match self {
    :share(few, inches) => "shelf {few.name} {inches}"
    :order(few, count) => "order {few.name} {count}"
    :keep(few, level) => "keep {few.name} {level}"
    :open => "open"
    :chat => "chat"
  }
}

pub type Verb = shelf | order | keep | open | register | chat | notes | recipes | help
pub type Amount = Int where -1 <= it <= 30

// Anything that a player might type, whether or not it's a command.
pub type Line =
  | bare(Verb)
  | with_number(Verb, Amount)
  | with_goods(Verb, List<(Good, Amount)>)
  | noise(Text)

pub fn Line.text(self) -> Text {
  match self {
    :bare(verb) => verb.name
    :with_number(verb, number) => "{verb.name} {number}"
    :with_goods(verb, pairs) =>
      "{verb.name} {pairs.map(((good, amount)) => "{good.name} {amount}").join(" ")}"
    :noise(text) => text
  }
}

// Keeps each of those goods whose level fits its shelf.
pub fn game_keeping(seed: Int, levels: [(Good, Amount)]) -> Game {
  var game = Game.new(seed)
  for (good, level) in levels { _ = game.respond("keep {good.name} {level}") }
  game
}

pub type Stretch = Int where 1 <= it <= 20  // the weeks of one `open`

pub type EarlyWeek = Int where 1 <= it <= 51  // a week after which there's still time to quit

// The sentences under the report's table.
pub fn report_words_in(reply: Str) -> Text {
  (_, some(report)) = reply.cut_text("THE YEAR'S REPORT") else panic("there's a report")
  report.cut_text("\n\n").1 else panic("a blank line follows the table")
}

// Types those lines, the last of which ends the game.
pub fn report_words_after(take game: Game, lines: [Str]) -> Text {
  var reply = ""
  for line in lines { reply = game.respond(line) }
  report_words_in(reply)
}

// A new game in which all twenty goods have shelf, and are kept full.
pub fn well_stocked(seed: Int) -> Game {
  var game = Game.new(seed)
  shares = [
    "bread 7 tortillas 5 pasta 5 noodles 5 rice 5 potatoes 7 eggs 6 butter 3 margarine 3 cheddar 3",
    "feta 3 beef 6 chicken 6 tofu 4 beans 3 tomatoes 6 ketchup 4 onions 3 spinach 6 cabbage 6",
  ]
  levels = [
    "bread 14 tortillas 15 pasta 15 noodles 15 rice 15 potatoes 14 eggs 12 butter 12 margarine 12",
    "cheddar 12 feta 12 beef 12 chicken 12 tofu 12 beans 12 tomatoes 12 ketchup 12 onions 12",
    "spinach 12 cabbage 12",
  ]
  _ = game.respond("shelf {shares.join(" ")}")
  _ = game.respond("keep {levels.join(" ")}")
  game
}
