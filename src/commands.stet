// Reads what the player types.
import ./goods { Good }
import ./plan { Inches, Supply, shelf_inches }

pub type Command =
  | show_shelf
  | share_shelf(List<(Good, Inches)>)
  | set_figures(Supply, List<(Good, Size)>)
  | open(weeks: Size)
  | register(weeks: Size?)
  | chat
  | notes(weeks: Size?)
  | recipes
  | help
  | quit

pub type Mistake { pub readonly message: Text }

fn parse_good(word: Str) -> Good {
  matches = Good.all.filter(good => good.name.starts_with(word))
  if matches is [good] { return good }
  if matches.is_empty() {
    fail Mistake { message: "The wholesaler has no \"{word}\". Type shelf to see the goods." }
  }

  fail Mistake { message: "Do you mean {matches.map(good => "{good.name}").join(" or ")}?" }
}

fn parse_count(word: Str) -> Size? { Size.of(try word.parse_digits(10)) }

// Reads goods that are each followed by a number, as in "eggs 6 tofu 4".
fn parse_amounts(words: [Text]) -> List<(Good, Size)> {
  var amounts = List<(Good, Size)>()
  for pair in words.chunks(2) {
    good = parse_good(pair[0])
    amount = parse_count(pair.get(1) else "") else fail Mistake {
      message: "Put a whole number after {good.name}, as in \"{good.name} 4\".",
    }

    if amounts.any(earlier => earlier.0 == good) {
      fail Mistake { message: "You named {good.name} twice." }
    }

    amounts.push((good, amount))
  }

  amounts
}

fn parse_shares(words: [Text]) -> List<(Good, Inches)> {
  var shares = List<(Good, Inches)>()
  for (good, amount) in parse_amounts(words) {
    inches = Inches.of(amount)
      else fail Mistake { message: "The whole shelf is only {shelf_inches} inches long." }

    shares.push((good, inches))
  }

  shares
}

fn parse_weeks(words: [Text]) -> Size {
  if words is [word] and parse_count(word) is some(weeks) and weeks > 0 { return weeks }
  fail Mistake { message: "Give a number of weeks, such as 4." }
}

// Returns none for a blank line.
pub fn parse(line: Str) -> Command? {
  words = line.lower_ascii().replace(",", " ").words().map(word => "{word}")
  match words {
    [] => none
    ["shelf"] | ["order"] | ["keep"] => :show_shelf
    ["shelf", ..] => :share_shelf(parse_shares(words[1..]))
    ["order", ..] => :set_figures(:fixed, parse_amounts(words[1..]))
    ["keep", ..] => :set_figures(:kept, parse_amounts(words[1..]))
    ["open"] => :open(1)
    ["open", ..] => :open(parse_weeks(words[1..]))
    ["register"] => :register(none)
    ["register", ..] => :register(parse_weeks(words[1..]))
    ["chat"] => :chat
    ["notes"] => :notes(none)
    ["notes", ..] => :notes(parse_weeks(words[1..]))
    ["recipes"] => :recipes
    ["help", ..] | ["?"] => :help
    ["quit"] => :quit
    else => fail Mistake { message: "That isn't a command. Type help to see them." }
  }
}
