// For a few weeks, a cooking show has everyone trying the same dish.
import ./calendar { Week }
import ./meals { Meal }

const weeks_on_air = 8

pub data CookingShow { dish: Meal, first_week: Int }

pub fn CookingShow.is_on(self, week: Week) -> Bool {
  @first_week <= week < @first_week + weeks_on_air
}

pub type CookingShowNews = still_on | over

// What there is to hear of the show after a run of weeks.
pub fn CookingShow.news(self, first: Week, last: Week) -> CookingShowNews? {
  require first <= last
  claim (result is not none) == any week: Week { first <= week <= last and @is_on(week) }
  claim (result is some(:still_on)) == @is_on(last)

  if @is_on(last) { return :still_on }
  for week in first..last {
    if @is_on(week) { return :over }
  }

  none
}
