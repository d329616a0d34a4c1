// Runs the shop a week at a time, and remembers everything that happened in it.
import ./books { Period }
import ./calendar { Week, weeks_in_year }
import ./goods { Good }
import ./meals { Meal }
import ./neighborhood { Errand, Neighborhood, household_count }
import ./plan { Plan }
import ./shopping { Outcome, shop_for }
import ./stock { Stock }

const least_goodwill = 20  // Even the most disappointed look in now and then.
const most_goodwill = 100

// The chance, in percent, that a household comes here and not to the supermarket.
pub type Goodwill = Int where least_goodwill <= it <= most_goodwill

const starting_goodwill = 60
const forgiveness_per_week_away = 3

// One meal that a household came in to shop for.
pub data Attempt { week: Week, household: Size, meal: Meal, outcome: Outcome }

pub fn Attempt.is_abandoned(self) -> Bool { @outcome is :abandoned(_) }

// What each attempt is recorded under: its week, its household and its meal.
spec fn headings(attempts: [Attempt]) -> [(Week, Size, Meal)] {
  attempts.map(attempt => (attempt.week, attempt.household, attempt.meal))
}

// What a visit should be recorded under.
spec fn headings_for(errand: Errand, week: Week) -> [(Week, Size, Meal)] {
  errand.meals.map(meal => (week, errand.household, meal))
}

spec fn comes_here(errand: Errand, goodwill: [Goodwill]) -> Bool {
  errand.household < goodwill.size and errand.wanderlust < goodwill[errand.household]
}

// Every meal of every household that comes, in order.
spec fn headings_for_week(
  errands: [Errand],
  goodwill: [Goodwill],
  week: Week,
) -> [(Week, Size, Meal)] {
  errands.flat_map(errand => if comes_here(errand, goodwill) {
    headings_for(errand, week)
  } else {
    []
  })
}

pub type Shop {
  pub readonly neighborhood: Neighborhood,
  pub readonly stock: Stock,
  pub readonly goodwill: List<Goodwill>,  // by household
  pub readonly attempts: List<Attempt> = [],
  pub readonly supermarket_meals: Int = 0,
  pub readonly visits: Int = 0,
  closing_stocks: List<Stock> = [],
  shelves_found: ProofOnly<List<Stock>> = proof_only([]),  // the stock just before each attempt
}
  // Every sale was for a meal that somebody went on to cook.
  claim every good: Good {
    @stock.bin(good).sold == @attempts.sum(attempt => attempt.outcome.count_bought(good))
  }

  // Each outcome is the fair one for the household and the meal that it's recorded under.
  claim @shelves_found.size == @attempts.size and every at, attempt in @attempts {
    attempt.household < @neighborhood.households.size
      and attempt.outcome.is_fair(
        @neighborhood.households[attempt.household].needs(attempt.meal),
        @shelves_found[at],
      )
  }

  // The shelves that they found lacked all that had been bought before, and nothing bought since.
  claim every at, found in @shelves_found {
    at < @attempts.size and every good: Good {
      found.bin(good).sold == @attempts[..at].sum(attempt => attempt.outcome.count_bought(good))
    }
  }

pub fn Shop.new(seed: Int) -> Shop {
  Shop {
    neighborhood: Neighborhood.new(seed),
    stock: Stock.new(),
    goodwill: List.filled(household_count, starting_goodwill),
  }
}

pub fn Shop.weeks_done(self) -> Size { @closing_stocks.size }

pub fn Shop.is_year_over(self) -> Bool { @weeks_done() >= weeks_in_year }

// The stock as it stood when that week ended. Week 0 is before the first delivery.
fn Shop.stock_after(self, week: Size) -> Stock {
  require week <= @weeks_done()

  if week == 0 { Stock.new() } else { @closing_stocks[week - 1] }
}

// The books from the start of that week until now.
pub fn Shop.books_since(self, first_week: Int) -> Period {
  require 1 <= first_week <= @weeks_done()

  Period {
    first_week,
    last_week: @weeks_done(),
    before: @stock_after(first_week - 1),
    after: @stock,
  }
}

// The number of weeks in which a household came in, from that week until now.
pub fn Shop.visits_since(self, first_week: Int, household: Size) -> Size {
  theirs =
    @attempts.filter(attempt => attempt.household == household and attempt.week >= first_week)
  Set.of(theirs.map(attempt => attempt.week)).size
}

// Nobody complains, but they remember.
fn goodwill_change(outcome: Outcome) -> Int {
  match outcome {
    :abandoned(_) => -6
    :cooked(picks) => match picks.count(pick => pick.bought != pick.wanted) {
      0 => 4
      1 => 0
      else => -2
    }
  }
}

fn Shop.change_goodwill(edit self, household: Size, change: Int) {
  @goodwill[household] = (@goodwill[household] + change).clamp(least_goodwill, most_goodwill)
}

spec fn differ_only_at(household: Size, goodwill: [Goodwill], earlier: [Goodwill]) -> Bool {
  goodwill.size == earlier.size
    and every other, value in goodwill { other == household or value == earlier[other] }
}

spec fn differ_only_by_sales(stock: Stock, earlier: Stock) -> Bool {
  stock.has_counted_sellouts_since(earlier) and every good: Good {
    stock.bin(good).sold >= earlier.bin(good).sold
      and stock.bin(good).delivered == earlier.bin(good).delivered
      and stock.bin(good).thrown_out == earlier.bin(good).thrown_out
  }
}

// The record has only grown, and nothing but sales has changed the shelves that people found.
spec fn Shop.has_only_served_since(self, earlier: Shop) -> Bool {
  identical(@neighborhood, earlier.neighborhood)
    and identical(@closing_stocks, earlier.closing_stocks)
    and earlier.attempts.is_prefix_of(@attempts)
    and differ_only_by_sales(@stock, earlier.stock)
    and every at in earlier.shelves_found.size..@shelves_found.size {
      differ_only_by_sales(@shelves_found[at], earlier.stock)
    }
}

fn Shop.serve_meal(edit self, household: Size, meal: Meal, week: Week) {
  claim @has_only_served_since(old self)
  claim headings(@attempts) == headings(old @attempts) + [(week, household, meal)]
  claim differ_only_at(household, @goodwill, old @goodwill)

  @shelves_found = proof_only(@shelves_found + [@stock])
  outcome = shop_for(@neighborhood.households[household].needs(meal), edit @stock)
  change = goodwill_change(outcome)
  @attempts.push(Attempt { week, household, meal, outcome })
  @change_goodwill(household, change)
}

fn Shop.serve(edit self, errand: Errand, week: Week) {
  claim @has_only_served_since(old self)
  claim headings(@attempts)
    == headings(old @attempts)
      + (if comes_here(errand, old @goodwill) { headings_for(errand, week) } else { [] })
  claim differ_only_at(errand.household, @goodwill, old @goodwill)

  household = errand.household
  if errand.wanderlust >= @goodwill[household] {
    @supermarket_meals += errand.meals.size
    @change_goodwill(household, forgiveness_per_week_away)
    return
  }

  @visits += 1
  for meal in errand.meals {
    invariant differ_only_at(household, @goodwill, old @goodwill)

    @serve_meal(household, meal, week)
  }
}

fn Shop.serve_all(edit self, errands: [Errand], week: Week) {
  proved require errands.all_distinct(errand => errand.household)
  claim @has_only_served_since(old self)
  claim headings(@attempts)
    == headings(old @attempts) + headings_for_week(errands, old @goodwill, week)

  for at, errand in errands {
    invariant @has_only_served_since(old self)

    // So far, the record has gained the meals of those who came before this one.
    invariant headings(@attempts)
      == headings(old @attempts) + headings_for_week(errands[..at], old @goodwill, week)
    invariant every later in at..errands.size {
      comes_here(errands[later], @goodwill) == comes_here(errands[later], old @goodwill)
    }

    spec before = @stock
    @serve(errand, week)

    // Without this step, finding the proof for the shelves that this household found is slow.
    prove every found in @shelves_found {
      if differ_only_by_sales(found, before) { differ_only_by_sales(found, old @stock) }
    }
  }
}

// There's no back room, so a shelf has its leftovers and its order, or else is full.
spec fn on_shelf_at_opening(good: Good, leftovers: Stock, plan: Plan) -> Int {
  min(leftovers.bin(good).on_shelf() + plan.order(good, leftovers), plan.capacity(good))
}

fn unload_van(edit stock: Stock, plan: Plan, week: Week) {
  // The whole order arrives, and no shelf is left holding more than fits on it.
  claim every good: Good {
    stock.bin(good).delivered == (old stock).bin(good).delivered + plan.order(good, old stock)
      and stock.bin(good).on_shelf() == on_shelf_at_opening(good, old stock, plan)
      and stock.bin(good).sold == (old stock).bin(good).sold
      and stock.bin(good).sellouts == (old stock).bin(good).sellouts
  }

  // A kept good is left with at least its level. If any of it came, it has exactly its level and
  // none was pushed out. It loses only the leftovers that no longer fit.
  claim every good: Good {
    if plan.supply(good) is :kept {
      before = (old stock).bin(good)
      after = stock.bin(good)
      after.on_shelf() >= plan.figure(good)
        and after.thrown_out == before.thrown_out + max(before.on_shelf() - plan.capacity(good), 0)
        and if after.delivered != before.delivered {
          after.on_shelf() == plan.figure(good) and after.thrown_out == before.thrown_out
        }
    }
  }

  for good in Good.all {
    stock.deliver(good, plan.order(good, stock), week, plan.capacity(good))
  }
}

// The van comes, then the customers, and then whatever has spoiled is thrown out.
pub fn Shop.run_week(edit self, plan: Plan) {
  require not @is_year_over()
  claim every good: Good { @stock.bin(good).on_shelf() <= plan.capacity(good) }

  // The week's books close on the stock as it's left.
  claim identical(@closing_stocks, old @closing_stocks + [@stock])

  // All that was ordered is delivered.
  claim every good: Good {
    @stock.bin(good).delivered == (old @stock).bin(good).delivered + plan.order(good, old @stock)
  }

  // The week counts as sold out, once, exactly when customers bought some and left none of it.
  claim every good: Good {
    sold = @stock.bin(good).sold - (old @stock).bin(good).sold
    @stock.bin(good).sellouts - (old @stock).bin(good).sellouts
      == if 0 < sold and sold == on_shelf_at_opening(good, old @stock, plan) { 1 } else { 0 }
  }

  // Those who come shop once for each meal that they had in mind, and nothing else is recorded.
  claim headings(@attempts)
    == headings(old @attempts)
      + headings_for_week(@neighborhood.errands(@weeks_done()), old @goodwill, @weeks_done())

  // Everyone finds what the van left on the shelves, less what has been sold since.
  claim every at in (old @attempts).size..@attempts.size {
    every good: Good {
      @shelves_found[at].bin(good).on_shelf()
        == on_shelf_at_opening(good, old @stock, plan)
          - (@shelves_found[at].bin(good).sold - (old @stock).bin(good).sold)
    }
  }

  // Neither the neighborhood nor the record of earlier weeks ever changes.
  claim identical(@neighborhood, old @neighborhood) and (old @attempts).is_prefix_of(@attempts)

  week: Week = @weeks_done() + 1
  unload_van(edit @stock, plan, week)
  @serve_all(@neighborhood.errands(week), week)

  // Sales only make room.
  prove every good: Good { @stock.bin(good).on_shelf() <= plan.capacity(good) }

  @stock.throw_out_spoiled(week)
  @closing_stocks.push(@stock)
}

// Each week since then, the van has brought the plan's order for what the week before had left.
pub spec fn Shop.has_had_each_order_since(self, earlier: Shop, plan: Plan) -> Bool {
  first = earlier.weeks_done()
  identical(
    @stock,
    if @weeks_done() > first { @closing_stocks[@weeks_done() - 1] } else { earlier.stock },
  )
    and every at in first..@weeks_done() {
      leftovers = if at > first { @closing_stocks[at - 1] } else { earlier.stock }
      every good: Good {
        @closing_stocks[at].bin(good).delivered
          == leftovers.bin(good).delivered + plan.order(good, leftovers)
      }
    }
}

// For claims, which can't call a method that edits the shop.
fn Shop.a_week_later(self, plan: Plan) -> Shop? {
  if @is_year_over() { return none }
  var shop = copy self
  shop.run_week(plan)
  shop
}

// The shop after that many single weeks with one plan, or none if the year ends sooner.
pub spec fn Shop.weeks_later(self, weeks: Int, plan: Plan) -> Shop? {
  if weeks <= 0 { return self }
  (try @weeks_later(weeks - 1, plan)).a_week_later(plan)
}

// It makes no difference how a run of weeks is split.
pub proof fn weeks_add_up(shop: Shop, plan: Plan, first: Size, more: Size) {
  claim if shop.weeks_later(first, plan) is some(midway) {
    identical(midway.weeks_later(more, plan), shop.weeks_later(first + more, plan))
  }
}

// The shop after its first so many weeks with one plan.
pub fn Shop.after_weeks(seed: Int, plan: Plan, weeks: Size) -> Shop {
  require weeks <= weeks_in_year
  claim result.weeks_done() == weeks
  claim Shop.new(seed).weeks_later(weeks, plan) is some(later) and identical(result, later)

  var shop = Shop.new(seed)
  for done in 0..weeks {
    invariant Shop.new(seed).weeks_later(done, plan) is some(later) and identical(shop, later)

    shop.run_week(plan)
  }

  shop
}
