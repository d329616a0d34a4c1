// An hour on the doorstep, where customers say what they really came in for.
import ./goods { Good, Usd }
import ./prose { dollars, listed, paragraph }
import ./shop { Attempt, Goodwill, Shop }

pub const hourly_wage: Usd = 8  // for someone to mind the till
pub const spare_hours_per_week = 2
const households_per_hour = 4
const weeks_in_a_habit = 8
const soured_goodwill = 40  // With this much or less, a household has gone off the shop.
const loyal_goodwill = 85   // With this much or more, it's loyal.

// What one household said about its visit in one week.
pub data Story { week: Int, household: Size, attempts: List<Attempt> }

// `hours` has an entry for each hour of chat: the week that was talked about.
pub type Notebook { hours: List<Int> = [], pub readonly stories: List<Story> = [] }

pub table NoChat | message: Str {
  not_open_yet   | "Nobody has been in yet. Open the shop first."
  no_spare_hours | "You've no more hours to spare until you've opened for another week."
  nobody_left    | "There's nobody else who came in last week."
}

pub fn Notebook.new() -> Notebook { Notebook {} }

pub fn Notebook.wages(self) -> Usd { hourly_wage * @hours.size }

// Returns 0 for a household that you've never talked to.
fn Notebook.last_heard(self, household: Size) -> Int {
  @stories.last_where(story => story.household == household)?.week else 0
}

spec fn visit_in(attempts: [Attempt], week: Int, household: Size) -> [Attempt] {
  attempts.filter(attempt => attempt.week == week).filter(attempt => attempt.household == household)
}

// Talks to some of last week's customers, starting with those you've gone longest without.
pub fn Notebook.chat(edit self, shop: Shop) -> List<Story> {
  // A chat is paid for unless it's refused.
  claim if fails { identical(self, old self) }
  claim if succeeds { @wages() == (old self).wages() + hourly_wage }

  // Each story is all that the shop recorded of one visit last week, and goes in the notebook.
  claim if succeeds {
    @stories == old @stories + result and result.size > 0 and every story in result {
      story.week == shop.weeks_done()
        and story.attempts.size > 0
        and story.attempts == visit_in(shop.attempts, story.week, story.household)
    }
  }

  week = shop.weeks_done()
  if week == 0 { fail NoChat.not_open_yet }
  if @hours.count(hour => hour == week) >= spare_hours_per_week { fail NoChat.no_spare_hours }

  attempts = shop.attempts.filter(attempt => attempt.week == week)
  var visitors = Set.of(attempts.map(attempt => attempt.household)).keys()
  visitors.retain(household => @last_heard(household) < week)
  if visitors.is_empty() { fail NoChat.nobody_left }

  // A tie mustn't go by the order of arrival, since the first to come find the fullest shelves.
  visitors.sort_by(household => (@last_heard(household), household))
  prove every household in visitors { attempts.any(attempt => attempt.household == household) }
  stories = visitors.first_items(households_per_hour).map(household => Story {
    week,
    household,
    attempts: attempts.filter(attempt => attempt.household == household),
  })

  @hours.push(week)
  @stories.extend(stories)
  stories
}

fn names(goods: [Good]) -> List<Text> { goods.map(good => "{good.name}") }

// Returns none if the meal went just as planned.
fn grumble(attempt: Attempt) -> Text? {
  meal = attempt.meal.title
  match attempt.outcome {
    :abandoned(missing) => "I gave up on {meal}: you had no {names(missing).join(" or ")}."
    :cooked(picks) => {
      swaps = picks.filter_map(pick => {
        bought = try pick.bought
        if bought == pick.wanted { none } else { "{bought.name} instead of {pick.wanted.name}" }
      })

      skipped = picks.filter(pick => pick.bought is none).map(pick => "no {pick.wanted.name}")
      if swaps.is_empty() and skipped.is_empty() { return none }
      "I made {meal}, but with {listed(swaps + skipped)}."
    }
  }
}

// People are polite, and start with what went well.
fn describe(attempts: [Attempt]) -> Text {
  var sentences = attempts.filter_map(grumble)
  happy =
    attempts.filter(attempt => grumble(attempt) is none).map(attempt => "{attempt.meal.title}")
  if not happy.is_empty() {
    sentences.insert(0, "You had everything for {listed(happy)}.")
  }

  sentences.join(" ")
}

// Goodwill is only a chance of coming, so people speak of a habit only if they've kept it lately.
fn parting_words(goodwill: Goodwill, weeks_here: Int, weeks_away: Int) -> Str {
  // The loyal may miss one week in `weeks_in_a_habit`, and so none until that many have passed.
  has_hardly_missed = weeks_away * weeks_in_a_habit <= weeks_here + weeks_away
  if goodwill <= soured_goodwill and weeks_away > weeks_here {
    " To be honest, I mostly go to the supermarket now."
  } else if goodwill >= loyal_goodwill and has_hardly_missed {
    " I hardly shop anywhere else."
  } else {
    ""
  }
}

fn Story.told(self, shop: Shop) -> Text {
  name = shop.neighborhood.households[@household].name
  weeks = min(@week, weeks_in_a_habit)
  weeks_here = shop.visits_since(@week - weeks + 1, @household)
  parting = parting_words(shop.goodwill[@household], weeks_here, weeks_away: weeks - weeks_here)
  paragraph("{name}: \"{describe(@attempts)}{parting}\"", indent: "    ")
}

// The reply to a chat that was accepted.
pub fn tell_stories(stories: [Story], shop: Shop) -> Text {
  speeches = stories.map(story => story.told(shop))
  "You pay {dollars(hourly_wage)} to have the till minded, and step outside.\n{speeches.join("\n")}"
}
