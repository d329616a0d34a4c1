import ./aunt
import ./calendar { Week }
import ./demand { demand_for }
import ./game { Game }
import ./helpers { some_of_everything, speeches_in }
import ./meals { Meal }
import ./plan { Plan }
import ./shopping { Outcome, Pick }

fn attempt_at(meal: Meal, outcome: Outcome) -> Attempt {
  Attempt { week: 1, household: 0, meal, outcome }
}

fn said(outcome: Outcome) -> Text { describe([attempt_at(:omelets, outcome)]) }

test "people say what they found, what they made do with and what they gave up" {
  eggs = Pick { wanted: :eggs, bought: :eggs }
  butter = Pick { wanted: :butter, bought: :margarine }
  feta = Pick { wanted: :feta, bought: none }
  expect said(:cooked([eggs])) == "You had everything for omelets."
  expect said(:cooked([eggs, butter, feta]))
    == "I made omelets, but with margarine instead of butter and no feta."
  expect said(:cooked([eggs, butter])) == "I made omelets, but with margarine instead of butter."
  expect said(:cooked([eggs, feta])) == "I made omelets, but with no feta."
  expect said(:abandoned([:eggs, :butter])) == "I gave up on omelets: you had no eggs or butter."
}

test "the meals that went well share one sentence" {
  attempts: List<Attempt> = [
    attempt_at(:tacos, :cooked([])),
    attempt_at(:stew, :abandoned([:beef])),
    attempt_at(:chili, :cooked([])),
  ]
  expect describe(attempts)
    == "You had everything for tacos and chili. I gave up on a stew: you had no beef."
}

test "each story is the whole of one visit from last week, and is told once" (seed: Int) {
  var shop = Shop.new(seed), notebook = Notebook.new()
  plan = aunt.plan_for(seed)
  for week in 1..=4 {
    shop.run_week(plan)
    for _ in 0..2 {
      for story in notebook.chat(shop) catch :nobody_left { [] } {
        expect story.week == week and not story.attempts.is_empty()
        expect story.attempts == shop.attempts.filter(
          attempt => (attempt.week, attempt.household) == (week, story.household)
        )
      }
    }
  }

  visits = notebook.stories.map(story => (story.week, story.household))
  expect Set.of(visits).size == visits.size
}

test "there are two hours a week, and only those that are spent are paid for" {
  var shop = Shop.new(1), notebook = Notebook.new()
  expect notebook.chat(shop) fails :not_open_yet
  shop.run_week(aunt.plan_for(1))
  for _ in 0..2 { expect notebook.chat(shop).size == 4 }
  expect notebook.chat(shop) fails :no_spare_hours
  expect notebook.wages() == 16

  shop.run_week(aunt.plan_for(1))
  expect notebook.chat(shop).size == 4
  expect Set.of(notebook.stories.map(story => story.household)).size == 12
}

test "a deserted shop runs out of people to talk to" {
  var shop = Shop.new(1), notebook = Notebook.new(), ran_out = false
  for _ in 0..52 {
    shop.run_week(Plan.empty())
    for _ in 0..2 {
      _ = notebook.chat(shop) catch :nobody_left { ran_out = true }
    }
  }

  expect ran_out
}

test "an hour goes to the customers you've gone longest without hearing from" (seed: Int) {
  var shop = Shop.new(seed), notebook = Notebook.new(), heard_in_week = List.filled(30, 0)
  plan = aunt.plan_for(seed)
  for week in 1..=12 {
    shop.run_week(plan)
    told = notebook.chat(shop).map(story => story.household) catch :nobody_left { [] }
    passed_over =
      shop.attempts.filter(attempt => attempt.week == week and not told.has(attempt.household))
    for attempt in passed_over {
      expect told.size == 4
      expect told.all(household => heard_in_week[household] <= heard_in_week[attempt.household])
    }

    for household in told { heard_in_week[household] = week }
  }
}

fn percent_who_got(good: Good, attempts: [Attempt]) -> Int {
  demand = demand_for(good, attempts)
  100 * demand.got / demand.wanted()
}

test "the first week's chats don't hide that the tomatoes ran out" {
  var heard = List<Attempt>(), happened = List<Attempt>()
  for seed in 1..=40 {
    shop = Shop.after_weeks(seed, aunt.plan_for(seed), 1)
    var notebook = Notebook.new()
    for _ in 0..2 {
      heard += notebook.chat(shop).flat_map(story => story.attempts)
    }

    happened += shop.attempts
  }

  expect percent_who_got(:tomatoes, happened) < 50
  expect (percent_who_got(:tomatoes, heard) - percent_who_got(:tomatoes, happened)).abs() <= 10
}

// Early customers find full shelves and late ones find gaps, so more of either would mislead.
test "however you space your chats, you hear from early and late customers alike" {
  hours = each(1, 2)
  weeks_apart = each(1, 2, 6)
  var heard_by_third = [0, 0, 0]
  for seed in 1..=60 {
    var shop = Shop.new(seed), notebook = Notebook.new()
    plan = aunt.plan_for(seed)
    for week in 1..=6 {
      shop.run_week(plan)
      if week % weeks_apart != 0 { continue }

      var queue =
        shop.attempts.filter(attempt => attempt.week == week).map(attempt => attempt.household)
      queue.dedup()
      for _ in 0..hours {
        for story in notebook.chat(shop) catch :nobody_left { [] } {
          place = queue.find(story.household) else panic("they came in that week")
          heard_by_third[3 * place / queue.size] += 1
        }
      }
    }
  }

  percents = heard_by_third.map(heard => 100 * heard / heard_by_third.sum())
  expect percents.filter(percent => percent is not 25..=42) == []
}

test parting_words {
  40, 3, 5 => " To be honest, I mostly go to the supermarket now."
  41, 3, 5 => ""
  20, 4, 4 => ""
  84, 7, 1 => ""
  85, 7, 1 => " I hardly shop anywhere else."
  99, 6, 1 => ""
  99, 3, 0 => " I hardly shop anywhere else."
}

// What a household would say of the last of so many weeks under Aunt Vera's plan, and the number of
// those weeks in which it came in.
fn interview(seed: Int, weeks: Size, household: Size) -> (Text, Int) {
  shop = Shop.after_weeks(seed, aunt.plan_for(seed), weeks)
  attempts = shop.attempts.filter(attempt => attempt.household == household)
  story = Story {
    week: weeks,
    household,
    attempts: attempts.filter(attempt => attempt.week == weeks),
  }

  expect not story.attempts.is_empty()
  (story.told(shop), Set.of(attempts.map(attempt => attempt.week)).size)
}

test "someone who has come in every week doesn't speak of going to the supermarket" {
  (words, visits) = interview(seed: 2, weeks: 2, household: 22)
  expect visits == 2 and not words.contains("supermarket")
}

test "someone who has mostly stayed away doesn't claim to shop only here" {
  (words, visits) = interview(seed: 5, weeks: 12, household: 14)
  expect visits == 5 and not words.contains("anywhere")
}

fn items_in(list: Str) -> List<Text> {
  list.replace(" and ", ", ").replace(" or ", ", ").split_text(", ").map(item => "{item}")
}

// `change` is "no feta", or "margarine instead of butter".
fn was_made(change: Str, picks: [Pick]) -> Bool {
  picks.any(pick => match pick.bought {
    none => change == "no {pick.wanted.name}"
    some(good) => good != pick.wanted and change == "{good.name} instead of {pick.wanted.name}"
  })
}

fn is_true_of_visit(sentence: Str, visit: [Attempt]) -> Bool {
  if sentence.strip_prefix("You had everything for ") is some(titles) {
    return items_in(titles).all(
      title => visit.any(
        attempt => attempt.meal.title == title
          and attempt.outcome is :cooked(picks)
          and picks.all(pick => pick.bought == pick.wanted)
      )
    )
  }

  visit.any(attempt => match attempt.outcome {
    :abandoned(missing) => sentence.strip_prefix("I gave up on {attempt.meal.title}: you had no ")
        is some(goods)
      and items_in(goods).all(name => missing.any(good => good.name == name))
    :cooked(picks) => sentence.strip_prefix("I made {attempt.meal.title}, but with ")
        is some(changes)
      and items_in(changes).all(change => was_made(change, picks))
  })
}

// `history` has all that the speaker has shopped for here. A sentence of a new kind counts as false
// until it's given a meaning.
fn is_true(sentence: Str, history: [Attempt], week: Week) -> Bool {
  lately = min(week, 8)
  weeks_here = Set.of(history.map(attempt => attempt.week)).count(came => came > week - lately)
  weeks_away = lately - weeks_here
  match sentence {
    "To be honest, I mostly go to the supermarket now" => weeks_away > weeks_here
    "I hardly shop anywhere else" => weeks_here >= 7 * weeks_away
    else => is_true_of_visit(sentence, history.filter(attempt => attempt.week == week))
  }
}

test "the shop's record bears out every sentence that a customer says" (
  seed: Int,
  week: Week,
  stocks_everything: Bool,
) {
  plan = if stocks_everything { some_of_everything() } else { aunt.plan_for(seed) }
  shop = Shop.after_weeks(seed, plan, week)
  for household in 0..30 {
    history = shop.attempts.filter(attempt => attempt.household == household)
    story = Story { week, household, attempts: history.filter(attempt => attempt.week == week) }
    if story.attempts.is_empty() { continue }

    speech = story.told(shop).replace("\n    ", " ")
    words = speech.split('"').get(1) else panic("their words are in quotes")
    sentences = words.trim_suffix(".").split_text(". ")
    expect sentences.filter(sentence => not is_true(sentence, history, week)) == []
  }
}

test "chatting reveals wants, and changes nothing in the shop" {
  var chatty = Game.new(1), quiet = Game.new(1)
  expect chatty.respond("chat") == "Nobody has been in yet. Open the shop first."
  for _ in 0..3 {
    expect chatty.respond("open") == quiet.respond("open")
    expect chatty.respond("chat").contains("instead of")
  }
}

test "whoever is named in a chat speaks of their own meals, and their own habits" {
  var game = Game.new(2), all_words = "", came_in = List.filled(30, List<Bool>())
  for week in 1..=30 {
    _ = game.respond("open")
    for household in 0..30 {
      came_in[household].push(
        game.shop.attempts.any(attempt => attempt.week == week and attempt.household == household)
      )
    }

    speeches = speeches_in(game.respond("chat"))
    expect Set.of(speeches.map(speech => speech.0)).size == 4
    for (name, words) in speeches {
      speaker = game.shop.neighborhood.households.find_where(household => household.name == name)
        else panic("the speaker lives here")
      visit =
        game.shop.attempts.filter(attempt => attempt.week == week and attempt.household == speaker)
      for meal in Meal.all {
        outcome = visit.first_where(attempt => attempt.meal == meal)?.outcome
        expect words.contains(meal.title) == (outcome is not none)
        expect words.contains("gave up on {meal.title}") == (outcome is some(:abandoned(_)))
      }

      goodwill = game.shop.goodwill[speaker]
      lately = came_in[speaker].last_items(8)
      weeks_away = lately.count(came => not came)
      expect words.contains("go to the supermarket")
        == (goodwill <= 40 and 2 * weeks_away > lately.size)
      expect words.contains("hardly shop anywhere else")
        == (goodwill >= 85 and 8 * weeks_away <= lately.size)
      all_words.add(words)
    }
  }

  expect all_words.contains("go to the supermarket") and all_words.contains("hardly shop")
}
