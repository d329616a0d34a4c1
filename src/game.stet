// One year in the shop: takes each line that the player types, and returns the reply. This
// module decides what happens, and leaves the wording to others.
import ./aunt
import ./calendar { Week, weeks_in_year }
import ./chat { NoChat, Notebook }
import ./commands { Command, Mistake }
import ./game_view
import ./goods { Good }
import ./notes_view
import ./plan { Plan, Refusal }
import ./register
import ./report
import ./shelf_view
import ./shop { Shop }

pub type Game {
  pub readonly shop: Shop,
  pub readonly plan: Plan,
  notebook: Notebook,
  has_quit: Bool = false,
}
  // Nothing changes the neighborhood, or rewrites the shop's record.
  claim every method {
    identical(@shop.neighborhood, old @shop.neighborhood)
      and (old @shop.attempts).is_prefix_of(@shop.attempts)
  }

pub fn Game.new(seed: Int) -> Game {
  claim result.notebook.wages() == 0

  Game { shop: Shop.new(seed), plan: aunt.plan_for(seed), notebook: Notebook.new() }
}

pub fn Game.is_over(self) -> Bool { @has_quit or @shop.is_year_over() }

pub fn Game.welcome(self) -> Text { game_view.welcome(@shop.neighborhood.seed) }

pub fn Game.prompt(self) -> Text {
  require not @is_over()

  game_view.prompt(@shop.weeks_done() + 1)
}

pub fn Game.respond(edit self, line: Str) -> Text {
  require not @is_over()

  // A line that's blank or refused changes nothing.
  claim if Game.obey never called or Game.obey failed _ { identical(self, old self) }

  // Only opening changes the shop. Only a share, an order or a level changes the plan, except that
  // opening makes its cuts final.
  claim identical(@shop, old @shop) or commands.parse(line) returned some(:open(_))
  claim identical(@plan, old @plan)
    or commands.parse(line) returned some(:share_shelf(_) | :set_figures(_, _))
    or (commands.parse(line) returned some(:open(_)) and @plan.has_made_cuts_final(old @plan))

  @obey(commands.parse(line) else return "") catch failure {
    match failure {
      Mistake(mistake) => mistake.message
      NoChat(reason) => reason.message
      Refusal(refusal) => shelf_view.explain_refusal(refusal)
    }
  }
}

// The shop has run for that many weeks, or until the year ended, with the plan's orders and shares.
spec fn has_opened_for(weeks: Size, plan: Plan, shop: Shop, earlier: Shop) -> Bool {
  weeks_open = shop.weeks_done() - earlier.weeks_done()
  weeks_open == min(weeks, weeks_in_year - earlier.weeks_done())
    and shop.has_had_each_order_since(earlier, plan)
    and every good: Good {
      delivered = shop.stock.bin(good).delivered - earlier.stock.bin(good).delivered
      (plan.supply(good) is :kept or delivered == weeks_open * plan.figure(good))
        and (weeks_open == 0 or shop.stock.bin(good).on_shelf() <= plan.capacity(good))
    }
}

fn Game.obey(edit self, command: Command) -> Text {
  // A command that's refused changes nothing.
  claim if fails { identical(self, old self) }

  // Each command changes only its own part of the game.
  claim command is :open(_) or identical(@shop, old @shop)
  claim command is :share_shelf(_) | :set_figures(_, _) | :open(_) or identical(@plan, old @plan)
  claim command is :chat or identical(@notebook, old @notebook)
  claim command is :quit or @has_quit == old @has_quit

  // Only an order, a level or opening changes a chosen figure, or whether a good is kept.
  claim command is :set_figures(_, _) | :open(_) or @plan.has_same_chosen_figures(old @plan)

  // Opening is never refused. It follows the plan as it stood, and changes no share or figure.
  claim if command is :open(weeks) {
    succeeds
      and has_opened_for(weeks, old @plan, @shop, old @shop)
      and @plan.has_made_cuts_final(old @plan)
  }

  // What was typed goes into the plan, and an order or a level that fits isn't refused.
  claim if command is :share_shelf(shares) and succeeds {
    @plan.has_applied_shares(shares, old @plan)
  }

  claim if command is :set_figures(supply, figures) {
    fails == figures.any(figure => figure.1 > (old @plan).capacity(figure.0))
      and (fails or @plan.has_applied_figures(supply, figures, old @plan))
  }

  match command {
    :show_shelf => shelf_view.whole_shelf(@plan, @shop.stock)
    :share_shelf(shares) => {
      @plan.share_shelf(shares)
      shelf_view.changes(@plan, @shop.stock, shares.map(share => share.0))
    }
    :set_figures(supply, figures) => {
      @plan.set_figures(supply, figures)
      shelf_view.changes(@plan, @shop.stock, figures.map(figure => figure.0))
    }
    :open(weeks) => @open(weeks)
    :register(weeks) => @show_register(weeks else weeks_in_year)
    :chat => chat.tell_stories(@notebook.chat(@shop), @shop)
    :notes(weeks) => @show_notes(weeks else weeks_in_year)
    :recipes => notes_view.cookbook()
    :help => game_view.help
    :quit => @quit()
  }
}

// Stops early if the year ends.
fn Game.open(edit self, weeks: Size) -> Text {
  claim has_opened_for(weeks, old @plan, @shop, old @shop)
  claim @plan.has_made_cuts_final(old @plan)

  // The shop is left just as so many single weeks would leave it.
  claim (old @shop).weeks_later(@shop.weeks_done() - (old @shop).weeks_done(), @plan) is some(later)
    and identical(@shop, later)

  // There's word of the show exactly when it was on in one of the weeks just opened.
  claim (game_view.street_talk called) == any week: Week {
    (old @shop).weeks_done() < week <= @shop.weeks_done()
      and @shop.neighborhood.cooking_show.is_on(week)
  }

  claim (game_view.street_talk(:still_on) called)
    == @shop.neighborhood.cooking_show.is_on(@shop.weeks_done())

  first_week = @shop.weeks_done() + 1
  earlier_visits = @shop.visits
  @plan.make_cuts_final()
  weeks_open = min(weeks, weeks_in_year - @shop.weeks_done())
  for done in 0..weeks_open {
    invariant (old @shop).weeks_later(done, @plan) is some(later) and identical(@shop, later)

    @shop.run_week(@plan)
  }

  books = @shop.books_since(first_week)
  news = @shop.neighborhood.cooking_show.news(first_week, @shop.weeks_done())
  reply = game_view.weeks_opened(books, @plan, @shop.visits - earlier_visits, news)
  if @shop.is_year_over() { game_view.with_report(reply, @draw_up_report()) } else { reply }
}

fn Game.quit(edit self) -> Text {
  claim identical(self, Game { ..old self, has_quit: true })

  // There's a report exactly when the shop has opened for a week.
  claim (report.draw_up called) == (@shop.weeks_done() > 0)

  @has_quit = true
  if @shop.weeks_done() == 0 { return game_view.farewell }
  game_view.with_report(game_view.farewell, @draw_up_report())
}

fn Game.draw_up_report(self) -> Text {
  // The report is of the shop as it stands, beside just as many weeks of Aunt Vera's plan.
  claim before report.draw_up(shop, wages, unchanged_profit) {
    own_seed = @shop.neighborhood.seed
    identical(shop, @shop)
      and wages == @notebook.wages()
      and Shop.new(own_seed).weeks_later(@shop.weeks_done(), aunt.plan_for(own_seed)) is some(hers)
      and unchanged_profit == hers.books_since(1).profit()
  }

  seed = @shop.neighborhood.seed
  unchanged = Shop.after_weeks(seed, aunt.plan_for(seed), @shop.weeks_done())
  report.draw_up(@shop, @notebook.wages(), unchanged.books_since(1).profit())
}

// A share, an order or a level changes only the plan, so it makes no difference to the report.
pub proof fn report_ignores_the_plan(game: Game, plan: Plan) {
  claim Game { ..game, plan }.draw_up_report() == game.draw_up_report()
}

fn Game.show_register(self, weeks: Size) -> Text {
  if @shop.weeks_done() == 0 { return register.no_tape_yet }
  register.tape(@shop.books_since(max(@shop.weeks_done() - weeks + 1, 1)))
}

fn Game.show_notes(self, weeks: Size) -> Text {
  notes_view.notes(@notebook.stories.filter(story => story.week > @shop.weeks_done() - weeks))
}
