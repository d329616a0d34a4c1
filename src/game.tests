test "changes to the shelf and the orders are confirmed" {
  var game = Game.new(1)
  expect game.respond("shelf margarine 0 tofu 1") == """
    margarine: no shelf, and none on order.
    tofu: 1 inch, room for 3, none on order yet.
    Free shelf: 5 of 96 inches.
    """
  expect game.respond("order tofu 3").starts_with("tofu: 1 inch, room for 3, 3 a week on order.")
  expect game.respond("shelf")
    .lines()
    .any(
      line => line.words().list() == ["tofu", "$1.30", "$3.20", "2", "wk", "3", "1", "3", "0", "3"]
    )
}

test "a refused command is explained, and changes nothing" {
  var game = Game.new(1)
  before = game.respond("shelf")
  expect game.respond("shelf rice 0 tofu 5")
    == "That's 1 inch more than you have. Take some from another good."
  expect game.respond("order rice 1 tofu 5")
    == "There's room for 0 tofu. Give it more shelf before you order more."
  expect game.respond("order rice 1 tofu") == `Put a whole number after tofu, as in "tofu 4".`
  expect game.respond("shelf") == before
}
