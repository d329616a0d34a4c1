// Plays drawn moves in a game and in a slow model of its shelf, its orders and its levels.
import ./game { Game }
import ./goods { Good }
import ./helpers { Move }

// The shelf and the orders, in the rules' own words. It shares no code with Plan.
type ShelfModel {
  inches: Map<Good, Int> = Map(),
  last_opened_with: Map<Good, Int> = Map(),
  accepted_since: Map<Good, Int> = Map(),
  is_kept: Map<Good, Bool> = Map(),
}

fn ShelfModel.holds(self, good: Good) -> Int { @inches[good] * good.per_inch }

fn ShelfModel.figure(self, good: Good) -> Int {
  min(@accepted_since.get(good) else @last_opened_with[good], @holds(good))
}

fn ShelfModel.order(self, good: Good, left: Int) -> Int {
  if not @is_kept[good] { return @figure(good) }
  if left > @figure(good) { 0 } else { @figure(good) - left }
}

// What's in the last column, or none if there's no such column.
fn ShelfModel.level(self, good: Good) -> Text? {
  if @is_kept[good] { return "{@figure(good)}" }
  if @is_kept.values().has(true) { "-" } else { none }
}

data ShelfRow { inches: Int, order: Int, level: Text? }

// That good's row, in the reply to `shelf`. It's found by position, to check the rows' order too.
fn shelf_row(shelf: Str, good: Good) -> ShelfRow {
  words = shelf.lines()[Int(good) + 1].words().map(word => "{word}")
  [some(inches), _, _, some(order)] =
    words[6..10].map(word => word.to_int()) else panic("Inches and Order are numbers")
  ShelfRow { inches, order, level: words.get(10) }
}

test "the orders that are shown and delivered agree with a slow model" (
  seed: Int,
  moves: List<Move>,
) {
  var game = Game.new(seed), model = ShelfModel {}
  inherited = game.respond("shelf")
  for good in Good.all {
    row = shelf_row(inherited, good)
    model.inches[good] = row.inches
    model.last_opened_with[good] = row.order
    model.is_kept[good] = false
  }

  for move in moves.first_items(40) + [Move.open] {
    before = copy game.shop.stock
    _ = game.respond(move.text())
    match move {
      :share(few, inches) => {
        if model.inches.values().sum() - model.inches[few.good] + inches <= 96 {
          model.inches[few.good] = inches
        }
      }
      :order(few, count) | :keep(few, count) => {
        if count <= model.holds(few.good) {
          model.accepted_since[few.good] = count
          model.is_kept[few.good] = move is :keep(_, _)
        }
      }
      :open => {
        for good in Good.all {
          expect game.shop.stock.bin(good).delivered
            == before.bin(good).delivered + model.order(good, before.bin(good).on_shelf())
          model.last_opened_with[good] = model.figure(good)
        }

        model.accepted_since.clear()
      }
      :chat => {}
    }

    shelf = game.respond("shelf")
    for good in Good.all {
      expect shelf_row(shelf, good) == ShelfRow {
        inches: model.inches[good],
        order: model.order(good, game.shop.stock.bin(good).on_shelf()),
        level: model.level(good),
      }
    }
  }
}
