import ./game { Game }

test "the welcome and the help have keep under order" {
  var game = Game.new(1)
  lines = """
      order tofu 6 pasta 0    order so many a week, until you say otherwise
      keep pasta 12 rice 8    have the van top goods up to so many each week
      open, or open 4         open the shop for a week, or for several
    """
  expect game.welcome().contains("\n{lines}\n") and game.respond("help").contains("\n{lines}\n")
}

test "you see how many households came in" {
  var game = Game.new(1)
  reply = game.respond("open")
  visitors = Set.of(game.shop.attempts.map(attempt => attempt.household)).size
  expect reply.ends_with("\n\n{visitors} of the 30 households came in.")
}

test "the count of households is for just the weeks that were opened" {
  var game = Game.new(1)
  _ = game.respond("open 51")
  reply = game.respond("open 4")
  last_week = game.shop.attempts.filter(attempt => attempt.week == 52)
  visitors = Set.of(last_week.map(attempt => attempt.household)).size
  expect reply.contains("\n\n{visitors} of the 30 households came in.")
}
