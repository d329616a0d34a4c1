// What several files of tests share: ways to read a reply, to stock a shop and to draw moves.
import ./game { Game }
import ./goods { Good }
import ./plan { Inches, Plan }

// The whole numbers in some text, in order.
pub fn figures_in(line: Str) -> List<Int> {
  line.words().filter_map(word => word.replace(",", "").to_int())
}

// The cells after a good's name, in the first row that begins with it.
pub fn row_for(good: Good, rows: Str) -> List<Text>? {
  row = try rows.lines().first_where(line => line.starts_with("{good.name} "))
  row.words().list()[1..].map(cell => "{cell}")
}

// Each speaker's name and words, from the reply to a chat.
pub fn speeches_in(reply: Str) -> List<(Text, Text)> {
  var speeches = List<(Text, Text)>()
  unwrapped = reply.replace("\n    ", " ")
  for line in unwrapped.lines()[1..] {
    (name, some(words)) = line.cut_text(": ") else panic("a speech begins with a name")
    speeches.push((name, words))
  }

  speeches
}

// Orders all that each of those shares holds, every week.
pub fn full_shelves(shares: [(Good, Inches)]) -> Plan {
  var plan = Plan.empty()
  plan.share_shelf(shares)
  plan.set_figures(:fixed, Good.all.map(good => (good, plan.capacity(good))))
  plan
}

// Stocks all twenty goods, and gives more shelf to the bulkiest.
pub fn some_of_everything() -> Plan {
  full_shelves(Good.all.map(good => (good, if good.per_inch == 2 { 6 } else { 4 })))
}

// With few goods, steps often name the same one. Aunt Vera stocks the first two.
pub table FewGoods | good: Good {
  eggs             | :eggs
  onions           | :onions
  tofu             | :tofu
}

pub type Figure = Int where 0 <= it <= 10

// A well formed command that may change the game.
pub type Move =
  | share(FewGoods, Figure)
  | order(FewGoods, Figure)
  | keep(FewGoods, Figure)
  | open
  | chat

pub fn Move.text(self) -> Text {
  match self {
    :share(few, inches) => "shelf {few.name} {inches}"
    :order(few, count) => "order {few.name} {count}"
    :keep(few, level) => "keep {few.name} {level}"
    :open => "open"
    :chat => "chat"
  }
}

pub type Verb = shelf | order | keep | open | register | chat | notes | recipes | help
pub type Amount = Int where -1 <= it <= 30

// Anything that a player might type, whether or not it's a command.
pub type Line =
  | bare(Verb)
  | with_number(Verb, Amount)
  | with_goods(Verb, List<(Good, Amount)>)
  | noise(Text)

pub fn Line.text(self) -> Text {
  match self {
    :bare(verb) => verb.name
    :with_number(verb, number) => "{verb.name} {number}"
    :with_goods(verb, pairs) =>
      "{verb.name} {pairs.map(((good, amount)) => "{good.name} {amount}").join(" ")}"
    :noise(text) => text
  }
}

// Keeps each of those goods whose level fits its shelf.
pub fn game_keeping(seed: Int, levels: [(Good, Amount)]) -> Game {
  var game = Game.new(seed)
  for (good, level) in levels { _ = game.respond("keep {good.name} {level}") }
  game
}

pub type Stretch = Int where 1 <= it <= 20  // the weeks of one `open`
