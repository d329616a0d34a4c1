// How a household shops for one meal.
import ./goods { Good }
import ./meals { Need, share_no_good }
import ./stock { Stock }

// What became of one ingredient. `bought` is none if they did without.
pub data Pick { wanted: Good, bought: Good? }

pub type Outcome = cooked(picks: List<Pick>) | abandoned(missing: List<Good>)

pub spec fn Outcome.count_bought(self, good: Good) -> Int {
  match self {
    :cooked(picks) => picks.count(pick => pick.bought == good)
    :abandoned(_) => 0
  }
}

spec fn can_be_met(need: Need, stock: Stock) -> Bool {
  stock.has(need.first_choice) or any good in need.substitutes { stock.has(good) }
}

spec fn is_fair_pick(pick: Pick, need: Need, stock: Stock) -> Bool {
  pick.wanted == need.first_choice and match pick.bought {
    none => not can_be_met(need, stock)
    some(good) if good == need.first_choice => stock.has(good)
    some(good) =>
      stock.has(good) and not stock.has(need.first_choice) and need.substitutes.has(good)
  }
}

// Whether this is what should become of a meal with those needs, given what's on the shelves.
pub spec fn Outcome.is_fair(self, needs: [Need], stock: Stock) -> Bool {
  unmet = needs.filter(need => need.is_essential and not can_be_met(need, stock))
  match self {
    :abandoned(missing) => unmet.size > 0 and missing == unmet.map(need => need.first_choice)
    :cooked(picks) => unmet.size == 0
      and picks.size == needs.size
      and every at, pick in picks { is_fair_pick(pick, needs[at], stock) }
  }
}

fn choose(need: Need, stock: Stock) -> Good? {
  if stock.has(need.first_choice) { return need.first_choice }
  need.substitutes.first_where(good => stock.has(good))
}

// Looks over the shelves for the whole meal, before anything is taken from them.
fn decide(needs: [Need], stock: Stock) -> Outcome {
  claim result.is_fair(needs, stock)

  missing = needs.filter(need => need.is_essential and choose(need, stock) is none)
  if not missing.is_empty() { return :abandoned(missing.map(need => need.first_choice)) }
  :cooked(needs.map(need => Pick { wanted: need.first_choice, bought: choose(need, stock) }))
}

fn ring_up(picks: [Pick], edit stock: Stock) {
  proved require every good: Good {
    picks.count(pick => pick.bought == good) <= stock.bin(good).on_shelf()
  }

  claim every good: Good {
    stock.bin(good).sold == (old stock).bin(good).sold + picks.count(pick => pick.bought == good)
      and stock.bin(good).delivered == (old stock).bin(good).delivered
      and stock.bin(good).thrown_out == (old stock).bin(good).thrown_out
  }

  claim stock.has_counted_sellouts_since(old stock)

  for at, pick in picks {
    invariant every good: Good {
      stock.bin(good).sold
          == (old stock).bin(good).sold + picks[..at].count(done => done.bought == good)
        and stock.bin(good).delivered == (old stock).bin(good).delivered
        and stock.bin(good).thrown_out == (old stock).bin(good).thrown_out
    }

    if pick.bought is some(good) { stock.sell(good) }
  }
}

proof fn fair_picks_are_in_stock(picks: [Pick], needs: [Need], stock: Stock, good: Good) {
  require share_no_good(needs), picks.size == needs.size
  require every at, pick in picks { is_fair_pick(pick, needs[at], stock) }
  claim picks.count(pick => pick.bought == good) <= stock.bin(good).on_shelf()

  prove picks.count(pick => pick.bought == good) <= needs.count(need => need.accepts(good))
}

pub fn shop_for(needs: [Need], edit stock: Stock) -> Outcome {
  proved require share_no_good(needs)

  // A meal is abandoned exactly when something essential can't be had, and then nothing is bought.
  claim (result is :abandoned(_))
    == any need in needs { need.is_essential and not can_be_met(need, old stock) }
  claim if result is :abandoned(_) { identical(stock, old stock) }

  // They substitute only when their first choice is unavailable, and only with what they accept.
  claim if result is :cooked(picks) {
    picks.size == needs.size
      and every at, pick in picks { is_fair_pick(pick, needs[at], old stock) }
  }

  // This has both rules in the form that the shop's record keeps, and says what was missing.
  claim result.is_fair(needs, old stock)

  // The register rings up exactly what they picked, and nothing else leaves the shelf.
  claim every good: Good {
    stock.bin(good).sold == (old stock).bin(good).sold + result.count_bought(good)
      and stock.bin(good).delivered == (old stock).bin(good).delivered
      and stock.bin(good).thrown_out == (old stock).bin(good).thrown_out
  }

  claim stock.has_counted_sellouts_since(old stock)

  outcome = decide(needs, stock)
  if outcome is :cooked(picks) {
    prove every good: Good {
      picks.count(pick => pick.bought == good) <= stock.bin(good).on_shelf()
    } by {
      fair_picks_are_in_stock(picks, needs, stock, good)
    }

    ring_up(picks, edit stock)
  }

  outcome
}
