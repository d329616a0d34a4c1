// What the player can look up about wants, before the year is over.
import ./chat { Story }
import ./demand
import ./meals { Meal }
import ./neighborhood { household_count }
import ./prose { columns, listed, paragraph }

// Takes stories and not the shop, so it can only show what the player was told.
pub fn notes(stories: [Story]) -> Text {
  if stories.is_empty() { return "You have no notes from then. Try a chat." }

  var rows: List<List<Text>> = [["Good", "Came in for", "Got it", "Bought as a substitute"]]
  for (good, heard) in demand.ranked(stories.flat_map(story => story.attempts)) {
    if heard.wanted() + heard.stood_in > 0 {
      rows.push([good.name, "{heard.wanted()}", "{heard.got}", "{heard.stood_in}"])
    }
  }

  """
    YOUR NOTES, on {stories.size.with_noun("visit", "visits")}
    {columns(rows)}
    If every household came in, you'd have {household_count} visits a week.
    """
}

fn recipe_line(meal: Meal) -> Text {
  recipe = meal.recipe()
  essentials = recipe.filter(need => need.is_essential).map(need => "{need.first_choice.name}")
  extras = recipe.filter(need => not need.is_essential).map(need => "{need.first_choice.name}")
  var line = "{meal.title}: {listed(essentials)}"
  if not extras.is_empty() { line.add(", with {listed(extras)} if possible") }
  if meal.season is some(season) { line.add(" ({season.name})") }
  paragraph(line, indent: "    ")
}

pub fn cookbook() -> Text {
  "AUNT VERA'S COOKBOOK\n{Meal.all.map(recipe_line).join("\n")}"
}

expect recipe_line(:stew) == "a stew: beef, potatoes and onions, with cabbage if possible (winter)"
expect recipe_line(:grilled_cheese) == "grilled cheese: bread, cheddar and butter"
