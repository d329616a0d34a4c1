// The words that frame a game: the welcome, the prompt, and the replies to `open` and `quit`.
import ./books { Period }
import ./calendar { Week, season_of, weeks_in_year }
import ./chat { hourly_wage }
import ./cooking_show { CookingShowNews }
import ./levels_view
import ./neighborhood { household_count }
import ./plan { Plan }
import ./register

pub const help = """
    shelf                   look over the shelf, the prices and your orders
    shelf tofu 3 pasta 4    give goods so many inches of shelf
    order tofu 6 pasta 0    order so many a week, until you say otherwise
    keep pasta 12 rice 8    have the van top goods up to so many each week
    open, or open 4         open the shop for a week, or for several
    register, register 4    see what sold all year, or in the last few weeks
    chat                    spend an hour with last week's customers, for ${hourly_wage.to_int(:down)}
    notes, notes 4          add up what you've heard all year, or lately
    recipes                 see what goes into each meal
    help                    show this list
    quit                    give up the shop

  The van comes as each week starts. There's no back room, so if a delivery
  doesn't fit, the oldest stock is thrown out. So is anything that spoils.
  """

pub const farewell = "You hang up your apron."

pub fn welcome(seed: Int) -> Text {
  """
    THE CORNER GROCERY (seed {seed})

    Aunt Vera has retired, and left you eight feet of shelf and her standing order.
    "Just stock what sells," she says. "The register never lies." It's true that
    nobody ever complains. Still, a lot of them seem to go to the supermarket.
    You have one year.

    {help}
    """
}

pub fn prompt(week: Week) -> Text {
  "-- Week {week} of {weeks_in_year}, {season_of(week).name}. What now?"
}

// The reply to `open`. It takes the books and not the shop, so it can't show what anyone wanted.
pub fn weeks_opened(books: Period, plan: Plan, visits: Int, news: CookingShowNews?) -> Text {
  var reply = register.tape(books)
  if levels_view.kept_goods(plan, books) is some(kept) { reply.add("\n\n{kept}") }
  reply.add("\n\n{footfall(visits, books.weeks())}")
  if news is some(heard) { reply.add("\n{street_talk(heard)}") }
  reply
}

// The reply that ends a game.
pub fn with_report(reply: Str, report: Str) -> Text { "{reply}\n\n{report}" }

fn footfall(visits: Int, weeks: Int) -> Text {
  if weeks == 1 {
    return "{visits} of the {household_count} households came in."
  }

  "About {(visits + weeks / 2) / weeks} of the {household_count} households came in each week."
}

// This is public so that Game.open can claim when it's called.
pub table street_talk(news: CookingShowNews) -> Str {
  :still_on => "Out on the street, everyone is talking about a dish from a cooking show."
  :over     => "For a while, everyone was talking about a dish from a cooking show."
}

expect footfall(35, weeks: 2) == "About 18 of the 30 households came in each week."
