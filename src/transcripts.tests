// Games written out word for word. A line that begins with "> " is typed, and the rest are replies.
import ./game { Game }

// Types the transcript's commands into a new game, and returns the transcript of that game.
fn replay(transcript: Str, seed: Int) -> Text {
  var game = Game.new(seed), turns = List<Text>()
  for line in transcript.lines() {
    if line.strip_prefix("> ") is some(typed) { turns.push("{line}\n{game.respond(typed)}") }
  }

  turns.join("\n")
}

test "an order comes back with its shelf, and is delivered" {
  transcript = """
    > shelf eggs 0
    eggs: no shelf, and none on order.
    Free shelf: 7 of 96 inches.
    > shelf eggs 7
    eggs: 7 inches, room for 14, 4 a week on order.
    Free shelf: 0 of 96 inches.
    > open
    THE REGISTER, week 1
      onions     23  $29.90        beans       7   $9.10
      ketchup    11  $20.90        chicken     6  $33.00
      cheddar     9  $32.40        tomatoes    6  $17.40
      cabbage     9  $13.50        potatoes    4   $8.80
      pasta       8  $12.00        eggs        4  $12.80
      rice        8  $17.60        butter      4  $14.40
      beef        8  $52.00        margarine   3   $4.80
      bread       7  $18.20
    Thrown out: 2 chicken.
    Takings $296.80, less goods $141.60, waste $5.60 and rent $90.00.
    Profit: $59.60

    20 of the 30 households came in.
    """
  expect replay(transcript, seed: 2) == transcript
}

test "some of the space brings back some of the order" {
  transcript = """
    > shelf onions 2 tofu 6
    onions: 2 inches, room for 8, 8 a week on order.
    tofu: 6 inches, room for 18, none on order yet.
    Free shelf: 0 of 96 inches.
    > shelf onions 4 tofu 4
    onions: 4 inches, room for 16, 16 a week on order.
    tofu: 4 inches, room for 12, none on order yet.
    Free shelf: 0 of 96 inches.
    > shelf onions 8 tofu 0
    onions: 8 inches, room for 32, 24 a week on order.
    tofu: no shelf, and none on order.
    Free shelf: 0 of 96 inches.
    > shelf
    Good        Cost  Price  Keeps  Per inch  Inches  Holds  On shelf  Order
    bread      $1.20  $2.60   1 wk         2       8     16         0      7
    tortillas  $1.10  $2.60   3 wk         3       0      0         0      0
    pasta      $0.70  $1.50  40 wk         3       7     21         0     11
    noodles    $0.90  $2.20  20 wk         3       0      0         0      0
    rice       $1.00  $2.20  40 wk         3       4     12         0      8
    potatoes   $1.00  $2.20   4 wk         2       5     10         0      5
    eggs       $1.50  $3.20   3 wk         2       7     14         0      4
    butter     $1.70  $3.60   4 wk         4       1      4         0      4
    margarine  $0.80  $1.60  12 wk         4       6     24         0      3
    cheddar    $1.80  $3.60   4 wk         4       6     24         0      9
    feta       $1.90  $4.20   3 wk         4       0      0         0      0
    beef       $3.40  $6.50   1 wk         2       4      8         0      8
    chicken    $2.80  $5.50   1 wk         2       7     14         0      8
    tofu       $1.30  $3.20   2 wk         3       0      0         0      0
    beans      $0.60  $1.30  40 wk         4       8     32         0      9
    tomatoes   $1.20  $2.90   1 wk         2       3      6         0      6
    ketchup    $1.00  $1.90  30 wk         3      10     30         0     11
    onions     $0.50  $1.30   4 wk         4       8     32         0     24
    spinach    $1.10  $2.70   1 wk         2       0      0         0      0
    cabbage    $0.70  $1.50   3 wk         2      12     24         0      9
    Free shelf: 0 of 96 inches.
    """
  expect replay(transcript, seed: 2) == transcript
}

test "an accepted order replaces the chosen one, even if it's 0 or the cut figure" {
  transcript = """
    > order eggs 10
    eggs: 7 inches, room for 14, 10 a week on order.
    Free shelf: 0 of 96 inches.
    > shelf eggs 1
    eggs: 1 inch, room for 2, 2 a week on order.
    Free shelf: 6 of 96 inches.
    > shelf eggs 7
    eggs: 7 inches, room for 14, 10 a week on order.
    Free shelf: 0 of 96 inches.
    > shelf onions 2
    onions: 2 inches, room for 8, 8 a week on order.
    Free shelf: 6 of 96 inches.
    > order onions 8
    onions: 2 inches, room for 8, 8 a week on order.
    Free shelf: 6 of 96 inches.
    > shelf onions 8
    onions: 8 inches, room for 32, 8 a week on order.
    Free shelf: 0 of 96 inches.
    > shelf beans 0
    beans: no shelf, and none on order.
    Free shelf: 8 of 96 inches.
    > order beans 0
    beans: no shelf, and none on order.
    Free shelf: 8 of 96 inches.
    > shelf beans 8
    beans: 8 inches, room for 32, none on order yet.
    Free shelf: 0 of 96 inches.
    """
  expect replay(transcript, seed: 2) == transcript
}

test "a refused line changes no chosen order" {
  transcript = """
    > shelf onions 2
    onions: 2 inches, room for 8, 8 a week on order.
    Free shelf: 6 of 96 inches.
    > order onions 6 eggs 15
    There's room for 14 eggs. Give it more shelf before you order more.
    > order onions 9
    There's room for 8 onions. Give it more shelf before you order more.
    > shelf onions 9
    That's 1 inch more than you have. Take some from another good.
    > chat
    Nobody has been in yet. Open the shop first.
    > shelf onions 8
    onions: 8 inches, room for 32, 24 a week on order.
    Free shelf: 0 of 96 inches.
    """
  expect replay(transcript, seed: 2) == transcript
}

test "opening makes a cut final" {
  transcript = """
    > shelf onions 2
    onions: 2 inches, room for 8, 8 a week on order.
    Free shelf: 6 of 96 inches.
    > open
    THE REGISTER, week 1
      ketchup    11  $20.90        cabbage     6   $9.00
      cheddar     9  $32.40        rice        5  $11.00
      pasta       8  $12.00        eggs        4  $12.80
      beef        8  $52.00        butter      4  $14.40
      onions      8  $10.40        margarine   3   $4.80
      bread       7  $18.20        potatoes    2   $4.40
      beans       6   $7.80        chicken     2  $11.00
      tomatoes    6  $17.40
    Thrown out: 6 chicken.
    Takings $238.50, less goods $115.20, waste $16.80 and rent $90.00.
    Profit: $16.50

    20 of the 30 households came in.
    > shelf onions 8
    onions: 8 inches, room for 32, 8 a week on order.
    Free shelf: 0 of 96 inches.
    > shelf onions 0
    onions: no shelf, and none on order.
    Free shelf: 8 of 96 inches.
    > shelf onions 8
    onions: 8 inches, room for 32, 8 a week on order.
    Free shelf: 0 of 96 inches.
    > open
    THE REGISTER, week 2
      pasta      12  $18.00        eggs        4  $12.80
      ketchup    11  $20.90        butter      4  $14.40
      cheddar     8  $28.80        chicken     3  $16.50
      beef        8  $52.00        rice        2   $4.40
      beans       8  $10.40        potatoes    2   $4.40
      onions      8  $10.40        margarine   1   $1.60
      bread       7  $18.20        cabbage     1   $1.50
      tomatoes    6  $17.40
    Thrown out: 5 chicken.
    Takings $231.70, less goods $112.10, waste $14.00 and rent $90.00.
    Profit: $15.60

    19 of the 30 households came in.
    """
  expect replay(transcript, seed: 2) == transcript
}

test "the warning about the van counts the order that came back" {
  transcript = """
    > open 25
    THE REGISTER, weeks 1 to 25
      onions     522    $678.60        tomatoes   150    $435.00
      pasta      241    $361.50        chicken    145    $797.50
      ketchup    235    $446.50        bread      138    $358.80
      cheddar    202    $727.20        butter      98    $352.80
      beef       195  $1,267.50        potatoes    91    $200.20
      beans      184    $239.20        eggs        68    $217.60
      cabbage    182    $273.00        margarine   44     $70.40
      rice       156    $343.20
    Thrown out: 62 onions, 55 chicken, 37 bread, 37 rice, 26 potatoes, 25 cabbage,
    24 eggs, 22 pasta, 17 ketchup, 15 beans, 8 margarine, 5 cheddar, 5 beef and 2
    butter.
    Takings $6,769.00, less goods $3,231.50, waste $423.10 and rent $2,250.00.
    Profit: $864.40

    About 16 of the 30 households came in each week.
    > shelf pasta 0
    pasta: no shelf, and none on order.
    Free shelf: 7 of 96 inches.
    To make room when the van comes, you'll throw out 12 pasta.
    > register 1
    THE REGISTER, week 25
      onions     16  $20.80        bread       4  $10.40
      pasta       9  $13.50        eggs        4  $12.80
      beef        8  $52.00        butter      4  $14.40
      ketchup     7  $13.30        chicken     3  $16.50
      cheddar     6  $21.60        cabbage     3   $4.50
      beans       6   $7.80        potatoes    2   $4.40
      tomatoes    6  $17.40        margarine   1   $1.60
      rice        5  $11.00
    Thrown out: 7 onions, 6 pasta, 6 ketchup, 5 chicken, 5 cabbage, 4 beans, 3
    bread, 3 potatoes, 3 margarine, 2 cheddar and 1 rice.
    Takings $222.00, less goods $106.00, waste $47.20 and rent $90.00.
    Profit: -$21.20
    > shelf pasta 7
    pasta: 7 inches, room for 21, 11 a week on order.
    Free shelf: 0 of 96 inches.
    To make room when the van comes, you'll throw out 2 pasta.
    """
  expect replay(transcript, seed: 2) == transcript
}
