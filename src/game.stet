// One year in the shop: takes each line that the player types, and returns the reply.
import ./aunt
import ./calendar { Week, season_of, weeks_in_year }
import ./chat { NoChat, Notebook, hourly_wage }
import ./commands { Command, Mistake }
import ./cooking_show { CookingShowNews }
import ./goods { Good }
import ./levels_view
import ./neighborhood { household_count }
import ./notes_view
import ./plan { Plan, Refusal }
import ./prose { dollars }
import ./register
import ./report
import ./shelf_view
import ./shop { Shop }

const help = """
    shelf                   look over the shelf, the prices and your orders
    shelf tofu 3 pasta 4    give goods so many inches of shelf
    order tofu 6 pasta 0    order so many a week, until you say otherwise
    keep pasta 12 rice 8    have the van top goods up to so many each week
    open, or open 4         open the shop for a week, or for several
    register, register 4    see what sold all year, or in the last few weeks
    chat                    spend an hour with last week's customers, for ${hourly_wage.to_int(:down)}
    notes, notes 4          add up what you've heard all year, or lately
    recipes                 see what goes into each meal
    help                    show this list
    quit                    give up the shop

  The van comes as each week starts. There's no back room, so if a delivery
  doesn't fit, the oldest stock is thrown out. So is anything that spoils.
  """

pub type Game { shop: Shop, plan: Plan, notebook: Notebook, has_quit: Bool = false }
  // Nothing changes the neighborhood, or rewrites the shop's record.
  claim every method {
    identical(@shop.neighborhood, old @shop.neighborhood)
      and (old @shop.attempts).is_prefix_of(@shop.attempts)
  }

pub fn Game.new(seed: Int) -> Game {
  claim result.notebook.wages() == 0

  Game { shop: Shop.new(seed), plan: aunt.plan_for(seed), notebook: Notebook.new() }
}

pub fn Game.is_over(self) -> Bool { @has_quit or @shop.is_year_over() }

pub fn Game.welcome(self) -> Text {
  """
    THE CORNER GROCERY (seed {@shop.neighborhood.seed})

    Aunt Vera has retired, and left you eight feet of shelf and her standing order.
    "Just stock what sells," she says. "The register never lies." It's true that
    nobody ever complains. Still, a lot of them seem to go to the supermarket.
    You have one year.

    {help}
    """
}

pub fn Game.prompt(self) -> Text {
  require not @is_over()

  week = @shop.weeks_done() + 1
  "-- Week {week} of {weeks_in_year}, {season_of(week).name}. What now?"
}

pub fn Game.respond(edit self, line: Str) -> Text {
  require not @is_over()

  // A line that's blank or refused changes nothing.
  claim if Game.obey never called or Game.obey failed _ { identical(self, old self) }

  // Only opening changes the shop. Only a share, an order or a level changes the plan, except that
  // opening makes its cuts final.
  claim identical(@shop, old @shop) or commands.parse(line) returned some(:open(_))
  claim identical(@plan, old @plan)
    or commands.parse(line) returned some(:share_shelf(_) | :set_figures(_, _))
    or (commands.parse(line) returned some(:open(_)) and @plan.has_made_cuts_final(old @plan))

  @obey(commands.parse(line) else return "") catch failure {
    match failure {
      Mistake(mistake) => mistake.message
      NoChat(reason) => reason.message
      Refusal(refusal) => explain(refusal)
    }
  }
}

// The shop has run for that many weeks, or until the year ended, with the plan's orders and shares.
spec fn has_opened_for(weeks: Size, plan: Plan, shop: Shop, earlier: Shop) -> Bool {
  weeks_open = shop.weeks_done() - earlier.weeks_done()
  weeks_open == min(weeks, weeks_in_year - earlier.weeks_done())
    and shop.has_had_each_order_since(earlier, plan)
    and every good: Good {
      delivered = shop.stock.bin(good).delivered - earlier.stock.bin(good).delivered
      (plan.supply(good) is :kept or delivered == weeks_open * plan.figure(good))
        and (weeks_open == 0 or shop.stock.bin(good).on_shelf() <= plan.capacity(good))
    }
}

fn Game.obey(edit self, command: Command) -> Text {
  // A command that's refused changes nothing.
  claim if fails { identical(self, old self) }

  // Each command changes only its own part of the game.
  claim command is :open(_) or identical(@shop, old @shop)
  claim command is :share_shelf(_) | :set_figures(_, _) | :open(_) or identical(@plan, old @plan)
  claim command is :chat or identical(@notebook, old @notebook)
  claim command is :quit or @has_quit == old @has_quit

  // Only an order, a level or opening changes a chosen figure, or whether a good is kept.
  claim command is :set_figures(_, _) | :open(_) or @plan.has_same_chosen_figures(old @plan)

  // Opening is never refused. It follows the plan as it stood, and changes no share or figure.
  claim if command is :open(weeks) {
    succeeds
      and has_opened_for(weeks, old @plan, @shop, old @shop)
      and @plan.has_made_cuts_final(old @plan)
  }

  // What was typed goes into the plan, and an order or a level that fits isn't refused.
  claim if command is :share_shelf(shares) and succeeds {
    @plan.has_applied_shares(shares, old @plan)
  }

  claim if command is :set_figures(supply, figures) {
    fails == figures.any(figure => figure.1 > (old @plan).capacity(figure.0))
      and (fails or @plan.has_applied_figures(supply, figures, old @plan))
  }

  match command {
    :show_shelf => shelf_view.whole_shelf(@plan, @shop.stock)
    :share_shelf(shares) => {
      @plan.share_shelf(shares)
      shelf_view.changes(@plan, @shop.stock, shares.map(share => share.0))
    }
    :set_figures(supply, figures) => {
      @plan.set_figures(supply, figures)
      shelf_view.changes(@plan, @shop.stock, figures.map(figure => figure.0))
    }
    :open(weeks) => @open(weeks)
    :register(weeks) => @show_register(weeks else weeks_in_year)
    :chat => @chat()
    :notes(weeks) => @show_notes(weeks else weeks_in_year)
    :recipes => notes_view.cookbook()
    :help => help
    :quit => @quit()
  }
}

// Stops early if the year ends.
fn Game.open(edit self, weeks: Size) -> Text {
  claim has_opened_for(weeks, old @plan, @shop, old @shop)
  claim @plan.has_made_cuts_final(old @plan)

  // The shop is left just as so many single weeks would leave it.
  claim (old @shop).weeks_later(@shop.weeks_done() - (old @shop).weeks_done(), @plan) is some(later)
    and identical(@shop, later)

  // There's word of the show exactly when it was on in one of the weeks just opened.
  claim (street_talk called) == any week: Week {
    (old @shop).weeks_done() < week <= @shop.weeks_done()
      and @shop.neighborhood.cooking_show.is_on(week)
  }

  claim (street_talk(:still_on) called) == @shop.neighborhood.cooking_show.is_on(@shop.weeks_done())

  @plan.make_cuts_final()
  first_week = @shop.weeks_done() + 1
  earlier_visits = @shop.visits
  weeks_open = min(weeks, weeks_in_year - @shop.weeks_done())
  for done in 0..weeks_open {
    invariant (old @shop).weeks_later(done, @plan) is some(later) and identical(@shop, later)

    @shop.run_week(@plan)
  }

  books = @shop.books_since(first_week)
  var reply = register.tape(books)
  if levels_view.kept_goods(@plan, books) is some(kept) { reply.add("\n\n{kept}") }
  reply.add("\n\n{footfall(@shop.visits - earlier_visits, weeks_open)}")
  if @shop.neighborhood.cooking_show.news(first_week, @shop.weeks_done()) is some(news) {
    reply.add("\n{street_talk(news)}")
  }

  if @shop.is_year_over() { reply.add("\n\n{@draw_up_report()}") }
  reply
}

fn Game.quit(edit self) -> Text {
  claim identical(self, Game { ..old self, has_quit: true })

  // There's a report exactly when the shop has opened for a week.
  claim (report.draw_up called) == (@shop.weeks_done() > 0)

  @has_quit = true
  var reply = "You hang up your apron."
  if @shop.weeks_done() > 0 { reply.add("\n\n{@draw_up_report()}") }
  reply
}

fn Game.draw_up_report(self) -> Text {
  // The report is of the shop as it stands, beside just as many weeks of Aunt Vera's plan.
  claim before report.draw_up(shop, wages, unchanged_profit) {
    own_seed = @shop.neighborhood.seed
    identical(shop, @shop)
      and wages == @notebook.wages()
      and Shop.new(own_seed).weeks_later(@shop.weeks_done(), aunt.plan_for(own_seed)) is some(hers)
      and unchanged_profit == hers.books_since(1).profit()
  }

  seed = @shop.neighborhood.seed
  unchanged = Shop.after_weeks(seed, aunt.plan_for(seed), @shop.weeks_done())
  report.draw_up(@shop, @notebook.wages(), unchanged.books_since(1).profit())
}

// A share, an order or a level changes only the plan, so it makes no difference to the report.
pub proof fn report_ignores_the_plan(game: Game, plan: Plan) {
  claim Game { ..game, plan }.draw_up_report() == game.draw_up_report()
}

fn Game.show_register(self, weeks: Size) -> Text {
  if @shop.weeks_done() == 0 { return "The register is empty. Open the shop first." }
  register.tape(@shop.books_since(max(@shop.weeks_done() - weeks + 1, 1)))
}

fn Game.chat(edit self) -> Text {
  stories = @notebook.chat(@shop).map(story => story.told(@shop))
  "You pay {dollars(hourly_wage)} to have the till minded, and step outside.\n{stories.join("\n")}"
}

fn Game.show_notes(self, weeks: Size) -> Text {
  notes_view.notes(@notebook.stories.filter(story => story.week > @shop.weeks_done() - weeks))
}

fn footfall(visits: Int, weeks: Int) -> Text {
  if weeks == 1 {
    return "{visits} of the {household_count} households came in."
  }

  "About {(visits + weeks / 2) / weeks} of the {household_count} households came in each week."
}

table street_talk(news: CookingShowNews) -> Str {
  :still_on => "Out on the street, everyone is talking about a dish from a cooking show."
  :over     => "For a while, everyone was talking about a dish from a cooking show."
}

fn explain(refusal: Refusal) -> Text {
  match refusal {
    :shelf_too_short(inches) =>
      "That's {inches.with_noun("inch", "inches")} more than you have. Take some from another good."
    :figure_too_large(good, capacity) =>
      "There's room for {capacity} {good.name}. Give it more shelf before you order more."
  }
}
