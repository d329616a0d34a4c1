// What people cook, and what they need for it.
import ./calendar { Season }
import ./goods { Good }

// An ingredient. `substitutes` are in order of preference.
pub data Need { first_choice: Good, substitutes: List<Good>, is_essential: Bool }

pub spec fn Need.accepts(self, good: Good) -> Bool {
  good == @first_choice or @substitutes.has(good)
}

// No good appears in two of the needs, even as a substitute, so they never compete for the last
// item on a shelf.
pub spec fn share_no_good(needs: [Need]) -> Bool {
  every good: Good { needs.count(need => need.accepts(good)) <= 1 }
}

// A meal with no season is cooked all year round.
pub table Meal   | title: Str       | season: Season? {
  spaghetti      | "spaghetti"      | none
  tacos          | "tacos"          | none
  stir_fry       | "a stir-fry"     | none
  curry          | "a curry"        | none
  omelets        | "omelets"        | none
  grilled_cheese | "grilled cheese" | none
  mapo_tofu      | "mapo tofu"      | none
  shakshuka      | "shakshuka"      | :spring
  quesadillas    | "quesadillas"    | :spring
  greek_salad    | "a Greek salad"  | :summer
  burgers        | "burgers"        | :summer
  chili          | "chili"          | :autumn
  baked_potatoes | "baked potatoes" | :autumn
  stew           | "a stew"         | :winter
  noodle_soup    | "noodle soup"    | :winter
}

fn essential(first_choice: Good, substitutes: [Good] = []) -> Need {
  Need { first_choice, substitutes: copy substitutes, is_essential: true }
}

fn extra(first_choice: Good, substitutes: [Good] = []) -> Need {
  Need { first_choice, substitutes: copy substitutes, is_essential: false }
}

pub fn Meal.recipe(self) -> List<Need> {
  claim share_no_good(result)

  match self {
    :spaghetti => [
      essential(:pasta, [:noodles]),
      essential(:tomatoes, [:ketchup]),
      extra(:beef, [:beans]),
      extra(:onions),
    ]
    :tacos => [
      essential(:tortillas, [:bread]),
      essential(:beef, [:chicken, :beans]),
      extra(:tomatoes, [:ketchup]),
      extra(:cheddar, [:feta]),
    ]
    :stir_fry => [
      essential(:noodles, [:pasta, :rice]),
      essential(:tofu, [:chicken, :eggs]),
      extra(:spinach, [:cabbage]),
      extra(:onions),
    ]
    :curry => [
      essential(:rice, [:potatoes]),
      essential(:chicken, [:tofu, :beans]),
      essential(:onions),
      extra(:spinach, [:cabbage]),
    ]
    :omelets => [
      essential(:eggs),
      essential(:butter, [:margarine]),
      extra(:feta, [:cheddar]),
      extra(:spinach),
    ]
    :grilled_cheese => [
      essential(:bread, [:tortillas]),
      essential(:cheddar),
      essential(:butter, [:margarine]),
    ]
    :mapo_tofu => [essential(:tofu), essential(:rice, [:noodles]), extra(:beef), extra(:onions)]
    :shakshuka => [
      essential(:eggs),
      essential(:tomatoes, [:ketchup]),
      extra(:feta, [:cheddar]),
      extra(:bread, [:tortillas]),
    ]
    :quesadillas => [
      essential(:tortillas),
      essential(:cheddar, [:feta]),
      extra(:chicken, [:beans]),
      extra(:spinach, [:cabbage]),
    ]
    :greek_salad => [
      essential(:tomatoes),
      essential(:feta, [:cheddar]),
      extra(:spinach, [:cabbage]),
      extra(:onions),
    ]
    :burgers => [essential(:beef, [:beans]), essential(:bread), extra(:ketchup), extra(:cheddar)]
    :chili => [
      essential(:beans),
      essential(:tomatoes, [:ketchup]),
      extra(:tortillas, [:rice, :bread]),
      extra(:onions),
    ]
    :baked_potatoes => [
      essential(:potatoes),
      essential(:butter, [:margarine]),
      extra(:cheddar),
      extra(:beans),
    ]
    :stew => [
      essential(:beef, [:chicken]),
      essential(:potatoes),
      essential(:onions),
      extra(:cabbage),
    ]
    :noodle_soup => [
      essential(:chicken, [:tofu]),
      essential(:noodles, [:pasta, :rice]),
      extra(:onions),
    ]
  }
}

test "a recipe has an essential ingredient, and names no good twice" {
  recipe = each(Meal.all).recipe()
  named = recipe.flat_map(need => [need.first_choice] + need.substitutes)
  expect Set.of(named).size == named.size
  expect recipe.any(need => need.is_essential)
}
