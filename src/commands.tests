fn complaint(line: Str) -> Text {
  _ = parse(line) catch mistake { return mistake.message }
  "no complaint"
}

test "case, commas and spacing don't matter, and a good can be shortened" {
  expect parse("  ORDER Eggs 6,\ttof 0 ") == :set_figures(:fixed, [(:eggs, 6), (:tofu, 0)])
  expect parse("shelf marg 0 butter 96") == :share_shelf([(:margarine, 0), (:butter, 96)])
  expect parse(" ") is none
}

test "every good can be named in full" {
  good = each(Good.all)
  expect parse("order {good.name} 1") == :set_figures(:fixed, [(good, 1)])
}

test "a mistake is explained" {
  expect complaint("dance") == "That isn't a command. Type help to see them."
  expect complaint("order kale 1") == `The wholesaler has no "kale". Type shelf to see the goods.`
  expect complaint("order be 1") == "Do you mean beef or beans?"
  expect complaint("order eggs 1 egg 2") == "You named eggs twice."
  expect complaint("shelf eggs 97") == "The whole shelf is only 96 inches long."
}

test "an amount is a whole number" {
  amount = each("", "-1", "1.5", "six", "99999999999999999999")
  expect complaint("order eggs {amount}") == `Put a whole number after eggs, as in "eggs 4".`
}

test "levels are read as orders are, and refused in the same words" {
  expect parse("KEEP Pasta 12, ri 0") == :set_figures(:kept, [(:pasta, 12), (:rice, 0)])
  rest = each("kale 1", "be 1", "eggs 1 egg 2", "eggs", "eggs -1", "eggs 99999999999999999999")
  expect complaint("keep {rest}") == complaint("order {rest}")
  expect complaint("keep {rest}") != "no complaint"
}

test "weeks are counted from 1" {
  expect parse("open") == :open(1)
  expect parse("register 4") == :register(4)
  expect complaint("open {each("0", "-1", "all", "1 2")}") == "Give a number of weeks, such as 4."
}

test "with no goods named, the shelf is shown" {
  expect parse(each("shelf", "order", "keep")) == :show_shelf
}
