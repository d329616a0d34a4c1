// Games written out word for word. A line that begins with "> " is typed, and the rest are replies.
import ./game { Game }

// Types the transcript's commands into a new game, and returns the transcript of that game.
fn replay(transcript: Str, seed: Int) -> Text {
  var game = Game.new(seed), turns = List<Text>()
  for line in transcript.lines() {
    if line.strip_prefix("> ") is some(typed) { turns.push("{line}\n{game.respond(typed)}") }
  }

  turns.join("\n")
}

const readme: [u8] = embed "../README.md"

test "the short game in README.md runs as shown" {
  page = readme.utf8() else panic("it's text")
  blocks = page.split_text("```text\n").list()[1..].map(block => "{block.cut_text("\n```").0}")
  transcript = blocks.join("\n")
  expect page.contains("tmp/main --seed 2\n") and transcript.contains("THE YEAR'S REPORT")
  expect replay(transcript, seed: 2) == transcript
}

test "an order comes back with its shelf, and is delivered" {
  transcript = """
    > shelf eggs 0
    eggs: no shelf, and none on order.
    Free shelf: 7 of 96 inches.
    > shelf eggs 7
    eggs: 7 inches, room for 14, 4 a week on order.
    Free shelf: 0 of 96 inches.
    > open
    THE REGISTER, week 1
      onions     23  $29.90        beans       7   $9.10
      ketchup    11  $20.90        chicken     6  $33.00
      cheddar     9  $32.40        tomatoes    6  $17.40
      cabbage     9  $13.50        potatoes    4   $8.80
      pasta       8  $12.00        eggs        4  $12.80
      rice        8  $17.60        butter      4  $14.40
      beef        8  $52.00        margarine   3   $4.80
      bread       7  $18.20
    Thrown out: 2 chicken.
    Takings $296.80, less goods $141.60, waste $5.60 and rent $90.00.
    Profit: $59.60

    20 of the 30 households came in.
    """
  expect replay(transcript, seed: 2) == transcript
}

test "some of the space brings back some of the order" {
  transcript = """
    > shelf onions 2 tofu 6
    onions: 2 inches, room for 8, 8 a week on order.
    tofu: 6 inches, room for 18, none on order yet.
    Free shelf: 0 of 96 inches.
    > shelf onions 4 tofu 4
    onions: 4 inches, room for 16, 16 a week on order.
    tofu: 4 inches, room for 12, none on order yet.
    Free shelf: 0 of 96 inches.
    > shelf onions 8 tofu 0
    onions: 8 inches, room for 32, 24 a week on order.
    tofu: no shelf, and none on order.
    Free shelf: 0 of 96 inches.
    > shelf
    Good        Cost  Price  Keeps  Per inch  Inches  Holds  On shelf  Order
    bread      $1.20  $2.60   1 wk         2       8     16         0      7
    tortillas  $1.10  $2.60   3 wk         3       0      0         0      0
    pasta      $0.70  $1.50  40 wk         3       7     21         0     11
    noodles    $0.90  $2.20  20 wk         3       0      0         0      0
    rice       $1.00  $2.20  40 wk         3       4     12         0      8
    potatoes   $1.00  $2.20   4 wk         2       5     10         0      5
    eggs       $1.50  $3.20   3 wk         2       7     14         0      4
    butter     $1.70  $3.60   4 wk         4       1      4         0      4
    margarine  $0.80  $1.60  12 wk         4       6     24         0      3
    cheddar    $1.80  $3.60   4 wk         4       6     24         0      9
    feta       $1.90  $4.20   3 wk         4       0      0         0      0
    beef       $3.40  $6.50   1 wk         2       4      8         0      8
    chicken    $2.80  $5.50   1 wk         2       7     14         0      8
    tofu       $1.30  $3.20   2 wk         3       0      0         0      0
    beans      $0.60  $1.30  40 wk         4       8     32         0      9
    tomatoes   $1.20  $2.90   1 wk         2       3      6         0      6
    ketchup    $1.00  $1.90  30 wk         3      10     30         0     11
    onions     $0.50  $1.30   4 wk         4       8     32         0     24
    spinach    $1.10  $2.70   1 wk         2       0      0         0      0
    cabbage    $0.70  $1.50   3 wk         2      12     24         0      9
    Free shelf: 0 of 96 inches.
    """
  expect replay(transcript, seed: 2) == transcript
}

test "an accepted order replaces the chosen one, even if it's 0 or the cut figure" {
  transcript = """
    > order eggs 10
    eggs: 7 inches, room for 14, 10 a week on order.
    Free shelf: 0 of 96 inches.
    > shelf eggs 1
    eggs: 1 inch, room for 2, 2 a week on order.
    Free shelf: 6 of 96 inches.
    > shelf eggs 7
    eggs: 7 inches, room for 14, 10 a week on order.
    Free shelf: 0 of 96 inches.
    > shelf onions 2
    onions: 2 inches, room for 8, 8 a week on order.
    Free shelf: 6 of 96 inches.
    > order onions 8
    onions: 2 inches, room for 8, 8 a week on order.
    Free shelf: 6 of 96 inches.
    > shelf onions 8
    onions: 8 inches, room for 32, 8 a week on order.
    Free shelf: 0 of 96 inches.
    > shelf beans 0
    beans: no shelf, and none on order.
    Free shelf: 8 of 96 inches.
    > order beans 0
    beans: no shelf, and none on order.
    Free shelf: 8 of 96 inches.
    > shelf beans 8
    beans: 8 inches, room for 32, none on order yet.
    Free shelf: 0 of 96 inches.
    """
  expect replay(transcript, seed: 2) == transcript
}

test "a refused line changes no chosen order" {
  transcript = """
    > shelf onions 2
    onions: 2 inches, room for 8, 8 a week on order.
    Free shelf: 6 of 96 inches.
    > order onions 6 eggs 15
    There's room for 14 eggs. Give it more shelf before you order more.
    > order onions 9
    There's room for 8 onions. Give it more shelf before you order more.
    > shelf onions 9
    That's 1 inch more than you have. Take some from another good.
    > chat
    Nobody has been in yet. Open the shop first.
    > shelf onions 8
    onions: 8 inches, room for 32, 24 a week on order.
    Free shelf: 0 of 96 inches.
    """
  expect replay(transcript, seed: 2) == transcript
}

test "opening makes a cut final" {
  transcript = """
    > shelf onions 2
    onions: 2 inches, room for 8, 8 a week on order.
    Free shelf: 6 of 96 inches.
    > open
    THE REGISTER, week 1
      ketchup    11  $20.90        cabbage     6   $9.00
      cheddar     9  $32.40        rice        5  $11.00
      pasta       8  $12.00        eggs        4  $12.80
      beef        8  $52.00        butter      4  $14.40
      onions      8  $10.40        margarine   3   $4.80
      bread       7  $18.20        potatoes    2   $4.40
      beans       6   $7.80        chicken     2  $11.00
      tomatoes    6  $17.40
    Thrown out: 6 chicken.
    Takings $238.50, less goods $115.20, waste $16.80 and rent $90.00.
    Profit: $16.50

    20 of the 30 households came in.
    > shelf onions 8
    onions: 8 inches, room for 32, 8 a week on order.
    Free shelf: 0 of 96 inches.
    > shelf onions 0
    onions: no shelf, and none on order.
    Free shelf: 8 of 96 inches.
    > shelf onions 8
    onions: 8 inches, room for 32, 8 a week on order.
    Free shelf: 0 of 96 inches.
    > open
    THE REGISTER, week 2
      pasta      12  $18.00        eggs        4  $12.80
      ketchup    11  $20.90        butter      4  $14.40
      cheddar     8  $28.80        chicken     3  $16.50
      beef        8  $52.00        rice        2   $4.40
      beans       8  $10.40        potatoes    2   $4.40
      onions      8  $10.40        margarine   1   $1.60
      bread       7  $18.20        cabbage     1   $1.50
      tomatoes    6  $17.40
    Thrown out: 5 chicken.
    Takings $231.70, less goods $112.10, waste $14.00 and rent $90.00.
    Profit: $15.60

    19 of the 30 households came in.
    """
  expect replay(transcript, seed: 2) == transcript
}

test "the warning about the van counts the order that came back" {
  transcript = """
    > open 25
    THE REGISTER, weeks 1 to 25
      onions     522    $678.60        tomatoes   150    $435.00
      pasta      241    $361.50        chicken    145    $797.50
      ketchup    235    $446.50        bread      138    $358.80
      cheddar    202    $727.20        butter      98    $352.80
      beef       195  $1,267.50        potatoes    91    $200.20
      beans      184    $239.20        eggs        68    $217.60
      cabbage    182    $273.00        margarine   44     $70.40
      rice       156    $343.20
    Thrown out: 62 onions, 55 chicken, 37 bread, 37 rice, 26 potatoes, 25 cabbage,
    24 eggs, 22 pasta, 17 ketchup, 15 beans, 8 margarine, 5 cheddar, 5 beef and 2
    butter.
    Takings $6,769.00, less goods $3,231.50, waste $423.10 and rent $2,250.00.
    Profit: $864.40

    About 16 of the 30 households came in each week.
    > shelf pasta 0
    pasta: no shelf, and none on order.
    Free shelf: 7 of 96 inches.
    To make room when the van comes, you'll throw out 12 pasta.
    > register 1
    THE REGISTER, week 25
      onions     16  $20.80        bread       4  $10.40
      pasta       9  $13.50        eggs        4  $12.80
      beef        8  $52.00        butter      4  $14.40
      ketchup     7  $13.30        chicken     3  $16.50
      cheddar     6  $21.60        cabbage     3   $4.50
      beans       6   $7.80        potatoes    2   $4.40
      tomatoes    6  $17.40        margarine   1   $1.60
      rice        5  $11.00
    Thrown out: 7 onions, 6 pasta, 6 ketchup, 5 chicken, 5 cabbage, 4 beans, 3
    bread, 3 potatoes, 3 margarine, 2 cheddar and 1 rice.
    Takings $222.00, less goods $106.00, waste $47.20 and rent $90.00.
    Profit: -$21.20
    > shelf pasta 7
    pasta: 7 inches, room for 21, 11 a week on order.
    Free shelf: 0 of 96 inches.
    To make room when the van comes, you'll throw out 2 pasta.
    """
  expect replay(transcript, seed: 2) == transcript
}

test "an open speaks of the cooking show as on, as over, or not at all" {
  transcript = """
    > open 29
    THE REGISTER, weeks 1 to 29
      onions     603    $783.90        tomatoes   174    $504.60
      pasta      274    $411.00        chicken    163    $896.50
      ketchup    273    $518.70        bread      162    $421.20
      beef       226  $1,469.00        butter     113    $406.80
      cheddar    223    $802.80        potatoes   103    $226.60
      beans      223    $289.90        eggs        71    $227.20
      cabbage    201    $301.50        margarine   46     $73.60
      rice       185    $407.00
    Thrown out: 76 onions, 69 chicken, 43 rice, 42 cabbage, 41 bread, 37 eggs, 34
    potatoes, 31 pasta, 27 ketchup, 24 beans, 20 cheddar, 18 margarine, 6 beef and
    3 butter.
    Takings $7,740.30, less goods $3,693.60, waste $581.30 and rent $2,610.00.
    Profit: $855.40

    About 16 of the 30 households came in each week.
    > open
    THE REGISTER, week 30
      onions    23  $29.90        tomatoes   6  $17.40
      beans     17  $22.10        pasta      5   $7.50
      ketchup   15  $28.50        cabbage    5   $7.50
      rice      11  $24.20        potatoes   4   $8.80
      cheddar    8  $28.80        butter     4  $14.40
      beef       8  $52.00        chicken    4  $22.00
      bread      7  $18.20        eggs       1   $3.20
    Thrown out: 9 onions, 4 pasta, 4 chicken, 4 cabbage, 3 potatoes, 3 eggs, 3
    cheddar and 2 margarine.
    Takings $284.50, less goods $135.40, waste $35.80 and rent $90.00.
    Profit: $23.30

    19 of the 30 households came in.
    Out on the street, everyone is talking about a dish from a cooking show.
    > open 6
    THE REGISTER, weeks 31 to 36
      onions     90  $117.00        potatoes   26   $57.20
      beans      58   $75.40        pasta      23   $34.50
      cheddar    53  $190.80        butter     22   $79.20
      ketchup    52   $98.80        chicken    22  $121.00
      beef       45  $292.50        cabbage    22   $33.00
      bread      42  $109.20        eggs        6   $19.20
      rice       39   $85.80        margarine   6    $9.60
      tomatoes   36  $104.40
    Thrown out: 41 pasta, 40 onions, 32 cabbage, 26 chicken, 18 eggs, 12
    margarine, 4 cheddar, 4 ketchup, 3 rice, 3 beef, 2 potatoes and 1 butter.
    Takings $1,427.60, less goods $683.10, waste $208.60 and rent $540.00.
    Profit: -$4.10

    About 15 of the 30 households came in each week.
    Out on the street, everyone is talking about a dish from a cooking show.
    > open 2
    THE REGISTER, weeks 37 to 38
      onions     34   $44.20        pasta      10   $15.00
      beans      20   $26.00        butter      8   $28.80
      ketchup    19   $36.10        cabbage     7   $10.50
      rice       17   $37.40        potatoes    6   $13.20
      beef       16  $104.00        chicken     5   $27.50
      cheddar    14   $50.40        eggs        3    $9.60
      tomatoes   12   $34.80        margarine   1    $1.60
      bread      10   $26.00
    Thrown out: 26 onions, 17 pasta, 11 chicken, 11 cabbage, 8 ketchup, 5 eggs, 5
    margarine, 4 bread, 4 rice, 4 potatoes and 1 butter.
    Takings $465.10, less goods $221.80, waste $97.40 and rent $180.00.
    Profit: -$34.10

    About 15 of the 30 households came in each week.
    For a while, everyone was talking about a dish from a cooking show.
    > open 2
    THE REGISTER, weeks 39 to 40
      onions     49  $63.70        chicken    13  $71.50
      cabbage    20  $30.00        bread      12  $31.20
      pasta      18  $27.00        tomatoes   12  $34.80
      beans      18  $23.40        potatoes   10  $22.00
      ketchup    18  $34.20        butter      7  $25.20
      rice       17  $37.40        eggs        2   $6.40
      cheddar    15  $54.00        margarine   2   $3.20
      beef       15  $97.50
    Thrown out: 7 pasta, 7 potatoes, 7 onions, 7 cabbage, 6 eggs, 6 margarine, 6
    cheddar, 3 chicken, 2 bread, 2 ketchup, 1 butter and 1 beef.
    Takings $561.50, less goods $266.60, waste $62.80 and rent $180.00.
    Profit: $52.10

    About 14 of the 30 households came in each week.
    """
  expect replay(transcript, seed: 2) == transcript
}

test "word of a show that's over comes before the report" {
  transcript = """
    > open 13
    THE REGISTER, weeks 1 to 13
      onions     275  $357.50        beef       104  $676.00
      cheddar    186  $669.60        cabbage    102  $153.00
      ketchup    181  $343.90        tomatoes    78  $226.20
      beans      163  $211.90        potatoes    51  $112.20
      chicken    156  $858.00        butter      46  $165.60
      pasta      146  $219.00        eggs        20   $64.00
      bread      143  $371.80        margarine   12   $19.20
      rice       113  $248.60
    Thrown out: 26 bread, 21 ketchup, 16 onions, 14 cheddar, 13 chicken, 12 pasta,
    6 beans, 5 butter, 3 rice and 2 eggs.
    Takings $4,696.50, less goods $2,262.10, waste $148.30 and rent $1,170.00.
    Profit: $1,116.10

    About 17 of the 30 households came in each week.
    > open 99
    THE REGISTER, weeks 14 to 52
      onions     718    $933.40        rice       260    $572.00
      cheddar    508  $1,828.80        tomatoes   234    $678.60
      ketchup    505    $959.50        cabbage    198    $297.00
      beans      467    $607.10        butter     135    $486.00
      bread      427  $1,110.20        potatoes   126    $277.20
      pasta      381    $571.50        eggs        46    $147.20
      chicken    357  $1,963.50        margarine   30     $48.00
      beef       312  $2,028.00
    Thrown out: 187 onions, 154 cabbage, 150 chicken, 137 pasta, 114 cheddar, 109
    ketchup, 89 rice, 80 bread, 79 beans, 40 margarine, 32 eggs, 25 potatoes and
    22 butter.
    Takings $12,508.00, less goods $6,026.00, waste $1,406.20 and rent $3,510.00.
    Profit: $1,565.80

    About 16 of the 30 households came in each week.
    For a while, everyone was talking about a dish from a cooking show.

    THE YEAR'S REPORT
               Came in        Got    Bought a     Went   Gave up   Sold as a
    Good           for  Sold   it  substitute  without  the meal  substitute
    onions       1,185   993  993           0        0       192           0
    beef         1,073   416  416         385       38       234           0
    tomatoes       897   312  312         449       13       123           0
    cheddar        834   694  645           0        0       189          49
    spinach        549     0    0         281      136       132           0
    tortillas      481     0    0         391        6        84           0
    pasta          409   527  360           0        0        49         167
    beans          401   630  329           0        0        72         301
    chicken        372   513  315          19        0        38         198
    bread          369   570  282           0        2        85         288
    rice           367   373  270           3        0        94         103
    butter         363   181  181          42        0       140           0
    ketchup        299   686  237           0        0        62         449
    potatoes       226   177  174           0        0        52           3
    tofu           205     0    0         106        0        99           0
    noodles        186     0    0         167        0        19           0
    feta           144     0    0          49        6        89           0
    eggs           138    66   55           0        0        83          11
    cabbage         21   300   19           0        0         2         281
    margarine        0    42    0           0        0         0          42

    The register flattered ketchup: you sold 686, but people came in for 299.
    The register hid spinach: people came in for 549, but you sold 0.
    The meal most often abandoned was mapo tofu (83 times).
    The cooking show's dish was omelets.

    Of 3,921 meals in the neighborhood, you supplied 420 just as planned, 1,273
    were made with what you had, 464 were abandoned and 1,764 went to the
    supermarket.
    Of 7,904 items delivered, 6,480 were sold, 1,336 were thrown out and 88 are on
    the shelf.

    Your profit for the year: $2,681.90, after $0.00 in wages.
    Had you changed nothing: $2,681.90.
    People are surprised to hear that the shop is still open.
    """
  expect replay(transcript, seed: 5) == transcript
}

test "keep is refused as order is, and a refused line doesn't change which a good is on" {
  transcript = """
    > keep pasta 10 eggs 15
    There's room for 14 eggs. Give it more shelf before you order more.
    > keep tofu 1
    There's room for 0 tofu. Give it more shelf before you order more.
    > keep pasta
    Put a whole number after pasta, as in "pasta 4".
    > keep pasta 3 pasta 4
    You named pasta twice.
    > keep t 2
    Do you mean tortillas or tofu or tomatoes?
    > open
    THE REGISTER, week 1
      onions     23  $29.90        beans       7   $9.10
      ketchup    11  $20.90        chicken     6  $33.00
      cheddar     9  $32.40        tomatoes    6  $17.40
      cabbage     9  $13.50        potatoes    4   $8.80
      pasta       8  $12.00        eggs        4  $12.80
      rice        8  $17.60        butter      4  $14.40
      beef        8  $52.00        margarine   3   $4.80
      bread       7  $18.20
    Thrown out: 2 chicken.
    Takings $296.80, less goods $141.60, waste $5.60 and rent $90.00.
    Profit: $59.60

    20 of the 30 households came in.
    > keep eggs 14
    eggs: 7 inches, room for 14, kept at 14. The next van brings 14.
    Free shelf: 0 of 96 inches.
    > order eggs 15
    There's room for 14 eggs. Give it more shelf before you order more.
    > shelf eggs 7
    eggs: 7 inches, room for 14, kept at 14. The next van brings 14.
    Free shelf: 0 of 96 inches.
    """
  expect replay(transcript, seed: 2) == transcript
}

test "the van tops up kept goods, and each open says how their levels worked" {
  transcript = """
    > keep pasta 12 onions 30
    pasta: 7 inches, room for 21, kept at 12. The next van brings 12.
    onions: 8 inches, room for 32, kept at 30. The next van brings 30.
    Free shelf: 0 of 96 inches.
    > shelf
    Good        Cost  Price  Keeps  Per inch  Inches  Holds  On shelf  Order  Level
    bread      $1.20  $2.60   1 wk         2       8     16         0      7      -
    tortillas  $1.10  $2.60   3 wk         3       0      0         0      0      -
    pasta      $0.70  $1.50  40 wk         3       7     21         0     12     12
    noodles    $0.90  $2.20  20 wk         3       0      0         0      0      -
    rice       $1.00  $2.20  40 wk         3       4     12         0      8      -
    potatoes   $1.00  $2.20   4 wk         2       5     10         0      5      -
    eggs       $1.50  $3.20   3 wk         2       7     14         0      4      -
    butter     $1.70  $3.60   4 wk         4       1      4         0      4      -
    margarine  $0.80  $1.60  12 wk         4       6     24         0      3      -
    cheddar    $1.80  $3.60   4 wk         4       6     24         0      9      -
    feta       $1.90  $4.20   3 wk         4       0      0         0      0      -
    beef       $3.40  $6.50   1 wk         2       4      8         0      8      -
    chicken    $2.80  $5.50   1 wk         2       7     14         0      8      -
    tofu       $1.30  $3.20   2 wk         3       0      0         0      0      -
    beans      $0.60  $1.30  40 wk         4       8     32         0      9      -
    tomatoes   $1.20  $2.90   1 wk         2       3      6         0      6      -
    ketchup    $1.00  $1.90  30 wk         3      10     30         0     11      -
    onions     $0.50  $1.30   4 wk         4       8     32         0     30     30
    spinach    $1.10  $2.70   1 wk         2       0      0         0      0      -
    cabbage    $0.70  $1.50   3 wk         2      12     24         0      9      -
    Free shelf: 0 of 96 inches.
    > open
    THE REGISTER, week 1
      onions     23  $29.90        beans       7   $9.10
      ketchup    11  $20.90        chicken     6  $33.00
      cheddar     9  $32.40        tomatoes    6  $17.40
      cabbage     9  $13.50        potatoes    4   $8.80
      pasta       8  $12.00        eggs        4  $12.80
      rice        8  $17.60        butter      4  $14.40
      beef        8  $52.00        margarine   3   $4.80
      bread       7  $18.20
    Thrown out: 2 chicken.
    Takings $296.80, less goods $141.60, waste $5.60 and rent $90.00.
    Profit: $59.60

    Kept    Level  Delivered  Sold  Thrown out  Weeks sold out
    pasta      12         12     8           0               0
    onions     30         30    23           0               0

    20 of the 30 households came in.
    > shelf
    Good        Cost  Price  Keeps  Per inch  Inches  Holds  On shelf  Order  Level
    bread      $1.20  $2.60   1 wk         2       8     16         0      7      -
    tortillas  $1.10  $2.60   3 wk         3       0      0         0      0      -
    pasta      $0.70  $1.50  40 wk         3       7     21         4      8     12
    noodles    $0.90  $2.20  20 wk         3       0      0         0      0      -
    rice       $1.00  $2.20  40 wk         3       4     12         0      8      -
    potatoes   $1.00  $2.20   4 wk         2       5     10         1      5      -
    eggs       $1.50  $3.20   3 wk         2       7     14         0      4      -
    butter     $1.70  $3.60   4 wk         4       1      4         0      4      -
    margarine  $0.80  $1.60  12 wk         4       6     24         0      3      -
    cheddar    $1.80  $3.60   4 wk         4       6     24         0      9      -
    feta       $1.90  $4.20   3 wk         4       0      0         0      0      -
    beef       $3.40  $6.50   1 wk         2       4      8         0      8      -
    chicken    $2.80  $5.50   1 wk         2       7     14         0      8      -
    tofu       $1.30  $3.20   2 wk         3       0      0         0      0      -
    beans      $0.60  $1.30  40 wk         4       8     32         2      9      -
    tomatoes   $1.20  $2.90   1 wk         2       3      6         0      6      -
    ketchup    $1.00  $1.90  30 wk         3      10     30         0     11      -
    onions     $0.50  $1.30   4 wk         4       8     32         7     23     30
    spinach    $1.10  $2.70   1 wk         2       0      0         0      0      -
    cabbage    $0.70  $1.50   3 wk         2      12     24         0      9      -
    Free shelf: 0 of 96 inches.
    > open 4
    THE REGISTER, weeks 2 to 5
      onions     97  $126.10        cheddar    27   $97.20
      pasta      46   $69.00        bread      24   $62.40
      ketchup    43   $81.70        tomatoes   24   $69.60
      beans      36   $46.80        butter     16   $57.60
      cabbage    35   $52.50        potatoes   15   $33.00
      rice       32   $70.40        eggs       15   $48.00
      beef       32  $208.00        margarine   7   $11.20
      chicken    32  $176.00
    Thrown out: 4 bread.
    Takings $1,209.50, less goods $576.70, waste $4.80 and rent $360.00.
    Profit: $268.00

    Kept    Level  Delivered  Sold  Thrown out  Weeks sold out
    pasta      12         43    46           0               2
    onions     30         95    97           0               0

    About 19 of the 30 households came in each week.
    """
  expect replay(transcript, seed: 2) == transcript
}

test "a long open adds up the kept goods' weeks" {
  transcript = """
    > keep chicken 14 beef 8 tofu 0 potatoes 10
    chicken: 7 inches, room for 14, kept at 14. The next van brings 14.
    beef: 4 inches, room for 8, kept at 8. The next van brings 8.
    tofu: no shelf, and none on order.
    potatoes: 5 inches, room for 10, kept at 10. The next van brings 10.
    Free shelf: 0 of 96 inches.
    > open 4
    THE REGISTER, weeks 1 to 4
      onions     96  $124.80        cheddar    30  $108.00
      pasta      44   $66.00        bread      25   $65.00
      ketchup    42   $79.80        tomatoes   24   $69.60
      cabbage    36   $54.00        potatoes   17   $37.40
      beef       32  $208.00        eggs       16   $51.20
      chicken    32  $176.00        butter     16   $57.60
      beans      32   $41.60        margarine   9   $14.40
      rice       30   $66.00
    Thrown out: 24 chicken and 3 bread.
    Takings $1,219.40, less goods $581.80, waste $70.80 and rent $360.00.
    Profit: $206.80

    Kept      Level  Delivered  Sold  Thrown out  Weeks sold out
    potatoes     10         23    17           0               0
    beef          8         32    32           0               4
    chicken      14         56    32          24               0
    tofu          0          0     0           0               0

    About 20 of the 30 households came in each week.
    """
  expect replay(transcript, seed: 2) == transcript
}

test "an order puts a kept good back on a fixed order" {
  transcript = """
    > keep cabbage 10 marg 6
    cabbage: 12 inches, room for 24, kept at 10. The next van brings 10.
    margarine: 6 inches, room for 24, kept at 6. The next van brings 6.
    Free shelf: 0 of 96 inches.
    > open 2
    THE REGISTER, weeks 1 to 2
      onions     45   $58.50        chicken    14   $77.00
      ketchup    22   $41.80        bread      13   $33.80
      pasta      20   $30.00        tomatoes   12   $34.80
      cheddar    17   $61.20        eggs        8   $25.60
      cabbage    17   $25.50        butter      8   $28.80
      beef       16  $104.00        potatoes    7   $15.40
      beans      16   $20.80        margarine   5    $8.00
      rice       15   $33.00
    Thrown out: 2 chicken and 1 bread.
    Takings $598.20, less goods $285.80, waste $6.80 and rent $180.00.
    Profit: $125.60

    Kept       Level  Delivered  Sold  Thrown out  Weeks sold out
    margarine      6         10     5           0               0
    cabbage       10         20    17           0               1

    About 20 of the 30 households came in each week.
    > order cabbage 3
    cabbage: 12 inches, room for 24, 3 a week on order.
    Free shelf: 0 of 96 inches.
    > open
    THE REGISTER, week 3
      onions     26  $33.80        bread       6  $15.60
      pasta      12  $18.00        tomatoes    6  $17.40
      beans      11  $14.30        cabbage     6   $9.00
      ketchup    10  $19.00        potatoes    5  $11.00
      rice        8  $17.60        eggs        4  $12.80
      beef        8  $52.00        butter      4  $14.40
      chicken     8  $44.00        margarine   3   $4.80
      cheddar     7  $25.20
    Thrown out: 1 bread.
    Takings $308.90, less goods $147.00, waste $1.20 and rent $90.00.
    Profit: $70.70

    Kept       Level  Delivered  Sold  Thrown out  Weeks sold out
    margarine      6          1     3           0               0

    19 of the 30 households came in.
    > order margarine 2
    margarine: 6 inches, room for 24, 2 a week on order.
    Free shelf: 0 of 96 inches.
    > keep
    Good        Cost  Price  Keeps  Per inch  Inches  Holds  On shelf  Order
    bread      $1.20  $2.60   1 wk         2       8     16         0      7
    tortillas  $1.10  $2.60   3 wk         3       0      0         0      0
    pasta      $0.70  $1.50  40 wk         3       7     21         1     11
    noodles    $0.90  $2.20  20 wk         3       0      0         0      0
    rice       $1.00  $2.20  40 wk         3       4     12         1      8
    potatoes   $1.00  $2.20   4 wk         2       5     10         3      5
    eggs       $1.50  $3.20   3 wk         2       7     14         0      4
    butter     $1.70  $3.60   4 wk         4       1      4         0      4
    margarine  $0.80  $1.60  12 wk         4       6     24         3      2
    cheddar    $1.80  $3.60   4 wk         4       6     24         3      9
    feta       $1.90  $4.20   3 wk         4       0      0         0      0
    beef       $3.40  $6.50   1 wk         2       4      8         0      8
    chicken    $2.80  $5.50   1 wk         2       7     14         0      8
    tofu       $1.30  $3.20   2 wk         3       0      0         0      0
    beans      $0.60  $1.30  40 wk         4       8     32         0      9
    tomatoes   $1.20  $2.90   1 wk         2       3      6         0      6
    ketchup    $1.00  $1.90  30 wk         3      10     30         1     11
    onions     $0.50  $1.30   4 wk         4       8     32         1     24
    spinach    $1.10  $2.70   1 wk         2       0      0         0      0
    cabbage    $0.70  $1.50   3 wk         2      12     24         0      3
    Free shelf: 0 of 96 inches.
    > open
    THE REGISTER, week 4
      onions     25  $32.50        tomatoes    6  $17.40
      pasta      12  $18.00        bread       5  $13.00
      ketchup    10  $19.00        potatoes    4   $8.80
      beef        8  $52.00        eggs        4  $12.80
      chicken     8  $44.00        butter      4  $14.40
      rice        7  $15.40        cabbage     3   $4.50
      beans       7   $9.10        margarine   2   $3.20
      cheddar     6  $21.60
    Thrown out: 2 bread.
    Takings $285.70, less goods $136.20, waste $2.40 and rent $90.00.
    Profit: $57.10

    19 of the 30 households came in.
    > help
      shelf                   look over the shelf, the prices and your orders
      shelf tofu 3 pasta 4    give goods so many inches of shelf
      order tofu 6 pasta 0    order so many a week, until you say otherwise
      keep pasta 12 rice 8    have the van top goods up to so many each week
      open, or open 4         open the shop for a week, or for several
      register, register 4    see what sold all year, or in the last few weeks
      chat                    spend an hour with last week's customers, for $8
      notes, notes 4          add up what you've heard all year, or lately
      recipes                 see what goes into each meal
      help                    show this list
      quit                    give up the shop

    The van comes as each week starts. There's no back room, so if a delivery
    doesn't fit, the oldest stock is thrown out. So is anything that spoils.
    """
  expect replay(transcript, seed: 2) == transcript
}

test "a level follows its shelf, and opening makes its cut final" {
  transcript = """
    > keep onions 30
    onions: 8 inches, room for 32, kept at 30. The next van brings 30.
    Free shelf: 0 of 96 inches.
    > shelf onions 2
    onions: 2 inches, room for 8, kept at 8. The next van brings 8.
    Free shelf: 6 of 96 inches.
    > shelf onions 0
    onions: no shelf, and none on order.
    Free shelf: 8 of 96 inches.
    > shelf onions 8
    onions: 8 inches, room for 32, kept at 30. The next van brings 30.
    Free shelf: 0 of 96 inches.
    > shelf onions 5
    onions: 5 inches, room for 20, kept at 20. The next van brings 20.
    Free shelf: 3 of 96 inches.
    > open
    THE REGISTER, week 1
      onions     20  $26.00        beans       7   $9.10
      ketchup    11  $20.90        chicken     6  $33.00
      cheddar     9  $32.40        tomatoes    6  $17.40
      cabbage     9  $13.50        potatoes    4   $8.80
      pasta       8  $12.00        eggs        4  $12.80
      rice        8  $17.60        butter      4  $14.40
      beef        8  $52.00        margarine   3   $4.80
      bread       7  $18.20
    Thrown out: 2 chicken.
    Takings $292.90, less goods $140.10, waste $5.60 and rent $90.00.
    Profit: $57.20

    Kept    Level  Delivered  Sold  Thrown out  Weeks sold out
    onions     20         20    20           0               1

    20 of the 30 households came in.
    > shelf onions 8
    onions: 8 inches, room for 32, kept at 20. The next van brings 20.
    Free shelf: 0 of 96 inches.
    > shelf onions 0
    onions: no shelf, and none on order.
    Free shelf: 8 of 96 inches.
    > open
    THE REGISTER, week 2
      pasta      12  $18.00        eggs        4  $12.80
      ketchup    11  $20.90        butter      4  $14.40
      cheddar     8  $28.80        rice        2   $4.40
      beef        8  $52.00        chicken     2  $11.00
      beans       8  $10.40        potatoes    1   $2.20
      bread       7  $18.20        margarine   1   $1.60
      tomatoes    6  $17.40
    Thrown out: 6 chicken.
    Takings $212.10, less goods $103.60, waste $16.80 and rent $90.00.
    Profit: $1.70

    Kept    Level  Delivered  Sold  Thrown out  Weeks sold out
    onions      0          0     0           0               0

    19 of the 30 households came in.
    > shelf onions 8
    onions: 8 inches, room for 32, kept at 0. The next van brings 0.
    Free shelf: 0 of 96 inches.
    """
  expect replay(transcript, seed: 2) == transcript
}

test "stock above a level stays to be sold, unless it no longer fits" {
  transcript = """
    > open 12
    THE REGISTER, weeks 1 to 12
      onions     274  $356.20        chicken     83  $456.50
      pasta      124  $186.00        tomatoes    72  $208.80
      ketchup    122  $231.80        bread       71  $184.60
      cabbage    102  $153.00        potatoes    51  $112.20
      beans       99  $128.70        butter      47  $169.20
      beef        96  $624.00        eggs        40  $128.00
      cheddar     93  $334.80        margarine   24   $38.40
      rice        89  $195.80
    Thrown out: 13 bread, 13 chicken, 10 onions, 7 potatoes and 3 rice.
    Takings $3,508.00, less goods $1,673.50, waste $67.00 and rent $1,080.00.
    Profit: $687.50

    About 17 of the 30 households came in each week.
    > keep ketchup 5 cabbage 0 margarine 2
    ketchup: 10 inches, room for 30, kept at 5. The next van brings 0.
    cabbage: 12 inches, room for 24, kept at 0. The next van brings 0.
    margarine: 6 inches, room for 24, kept at 2. The next van brings 0.
    Free shelf: 0 of 96 inches.
    > shelf ketchup 1
    ketchup: 1 inch, room for 3, kept at 3. The next van brings 0.
    Free shelf: 9 of 96 inches.
    To make room when the van comes, you'll throw out 7 ketchup.
    > open
    THE REGISTER, week 13
      onions     13  $16.90        margarine   4   $6.40
      pasta       8  $12.00        chicken     4  $22.00
      cheddar     8  $28.80        cabbage     4   $6.00
      beef        8  $52.00        rice        3   $6.60
      bread       6  $15.60        ketchup     3   $5.70
      tomatoes    6  $17.40        potatoes    2   $4.40
      eggs        4  $12.80        beans       1   $1.30
      butter      4  $14.40
    Thrown out: 7 ketchup, 4 chicken, 1 bread and 1 butter.
    Takings $222.30, less goods $106.70, waste $21.10 and rent $90.00.
    Profit: $4.50

    Kept       Level  Delivered  Sold  Thrown out  Weeks sold out
    margarine      2          0     4           0               0
    ketchup        3          0     3           7               1
    cabbage        0          0     4           0               0

    17 of the 30 households came in.
    > open 3
    THE REGISTER, weeks 14 to 16
      onions     37   $48.10        beans       9   $11.70
      cheddar    27   $97.20        ketchup     9   $17.10
      beef       20  $130.00        rice        6   $13.20
      tomatoes   18   $52.20        chicken     6   $33.00
      pasta      14   $21.00        eggs        5   $16.00
      bread      11   $28.60        margarine   5    $8.00
      butter     11   $39.60        cabbage     2    $3.00
      potatoes   10   $22.00
    Thrown out: 32 onions, 18 chicken, 17 rice, 16 pasta, 10 bread, 7 eggs, 7
    beans, 5 potatoes, 4 beef, 1 butter and 1 cheddar.
    Takings $540.70, less goods $258.50, waste $143.40 and rent $270.00.
    Profit: -$131.20

    Kept       Level  Delivered  Sold  Thrown out  Weeks sold out
    margarine      2          0     5           0               0
    ketchup        3          9     9           0               3
    cabbage        0          0     2           0               1

    About 13 of the 30 households came in each week.
    """
  expect replay(transcript, seed: 2) == transcript
}

test "spoiling and an empty shelf aren't selling out, and the register has no kept goods" {
  transcript = """
    > keep chicken 14 beef 8 tofu 0 potatoes 10
    chicken: 7 inches, room for 14, kept at 14. The next van brings 14.
    beef: 4 inches, room for 8, kept at 8. The next van brings 8.
    tofu: no shelf, and none on order.
    potatoes: 5 inches, room for 10, kept at 10. The next van brings 10.
    Free shelf: 0 of 96 inches.
    > open
    THE REGISTER, week 1
      onions     23  $29.90        beans       7   $9.10
      ketchup    11  $20.90        chicken     6  $33.00
      cheddar     9  $32.40        tomatoes    6  $17.40
      cabbage     9  $13.50        potatoes    4   $8.80
      pasta       8  $12.00        eggs        4  $12.80
      rice        8  $17.60        butter      4  $14.40
      beef        8  $52.00        margarine   3   $4.80
      bread       7  $18.20
    Thrown out: 8 chicken.
    Takings $296.80, less goods $141.60, waste $22.40 and rent $90.00.
    Profit: $42.80

    Kept      Level  Delivered  Sold  Thrown out  Weeks sold out
    potatoes     10         10     4           0               0
    beef          8          8     8           0               1
    chicken      14         14     6           8               0
    tofu          0          0     0           0               0

    20 of the 30 households came in.
    > open
    THE REGISTER, week 2
      onions     22  $28.60        rice        7  $15.40
      pasta      12  $18.00        cabbage     7  $10.50
      ketchup    11  $20.90        tomatoes    6  $17.40
      chicken     9  $49.50        eggs        4  $12.80
      cheddar     8  $28.80        butter      4  $14.40
      beef        8  $52.00        potatoes    3   $6.60
      beans       8  $10.40        margarine   1   $1.60
      bread       7  $18.20
    Thrown out: 5 chicken.
    Takings $305.10, less goods $146.10, waste $14.00 and rent $90.00.
    Profit: $55.00

    Kept      Level  Delivered  Sold  Thrown out  Weeks sold out
    potatoes     10          4     3           0               0
    beef          8          8     8           0               1
    chicken      14         14     9           5               0
    tofu          0          0     0           0               0

    19 of the 30 households came in.
    > open
    THE REGISTER, week 3
      onions     27  $35.10        cheddar     7  $25.20
      pasta      13  $19.50        bread       6  $15.60
      beans      11  $14.30        potatoes    6  $13.20
      ketchup    11  $20.90        tomatoes    6  $17.40
      cabbage    11  $16.50        eggs        4  $12.80
      chicken     9  $49.50        butter      4  $14.40
      rice        8  $17.60        margarine   3   $4.80
      beef        8  $52.00
    Thrown out: 5 chicken and 1 bread.
    Takings $328.80, less goods $156.50, waste $15.20 and rent $90.00.
    Profit: $67.10

    Kept      Level  Delivered  Sold  Thrown out  Weeks sold out
    potatoes     10          3     6           0               0
    beef          8          8     8           0               1
    chicken      14         14     9           5               0
    tofu          0          0     0           0               0

    20 of the 30 households came in.
    > open
    THE REGISTER, week 4
      onions     24  $31.20        beans       6   $7.80
      pasta      11  $16.50        tomatoes    6  $17.40
      ketchup     9  $17.10        bread       5  $13.00
      cabbage     9  $13.50        potatoes    4   $8.80
      beef        8  $52.00        eggs        4  $12.80
      chicken     8  $44.00        butter      4  $14.40
      rice        7  $15.40        margarine   2   $3.20
      cheddar     6  $21.60
    Thrown out: 6 chicken and 2 bread.
    Takings $288.70, less goods $137.60, waste $19.20 and rent $90.00.
    Profit: $41.90

    Kept      Level  Delivered  Sold  Thrown out  Weeks sold out
    potatoes     10          6     4           0               0
    beef          8          8     8           0               1
    chicken      14         14     8           6               0
    tofu          0          0     0           0               0

    19 of the 30 households came in.
    > register 4
    THE REGISTER, weeks 1 to 4
      onions     96  $124.80        cheddar    30  $108.00
      pasta      44   $66.00        bread      25   $65.00
      ketchup    42   $79.80        tomatoes   24   $69.60
      cabbage    36   $54.00        potatoes   17   $37.40
      beef       32  $208.00        eggs       16   $51.20
      chicken    32  $176.00        butter     16   $57.60
      beans      32   $41.60        margarine   9   $14.40
      rice       30   $66.00
    Thrown out: 24 chicken and 3 bread.
    Takings $1,219.40, less goods $581.80, waste $70.80 and rent $360.00.
    Profit: $206.80
    """
  expect replay(transcript, seed: 2) == transcript
}

test "a year of kept goods is set beside Aunt Vera's fixed orders" {
  transcript = """
    > keep onions 32 pasta 21 ketchup 30 beans 32
    onions: 8 inches, room for 32, kept at 32. The next van brings 32.
    pasta: 7 inches, room for 21, kept at 21. The next van brings 21.
    ketchup: 10 inches, room for 30, kept at 30. The next van brings 30.
    beans: 8 inches, room for 32, kept at 32. The next van brings 32.
    Free shelf: 0 of 96 inches.
    > open 99
    THE REGISTER, weeks 1 to 52
      onions     1090  $1,417.00        tomatoes    310    $899.00
      ketchup     468    $889.20        chicken     289  $1,589.50
      beans       449    $583.70        bread       288    $748.80
      pasta       446    $669.00        potatoes    215    $473.00
      beef        407  $2,645.50        butter      202    $727.20
      cheddar     381  $1,371.60        eggs        101    $323.20
      cabbage     368    $552.00        margarine    65    $104.00
      rice        347    $763.40
    Thrown out: 127 chicken, 99 eggs, 92 cabbage, 76 bread, 69 margarine, 69
    cheddar, 61 rice, 45 potatoes, 9 beef, 6 butter and 2 tomatoes.
    Takings $13,756.10, less goods $6,557.50, waste $988.30 and rent $4,680.00.
    Profit: $1,530.30

    Kept     Level  Delivered  Sold  Thrown out  Weeks sold out
    pasta       21        458   446           0               0
    beans       32        475   449           0               0
    ketchup     30        492   468           0               0
    onions      32       1102  1090           0               0

    About 15 of the 30 households came in each week.
    For a while, everyone was talking about a dish from a cooking show.

    THE YEAR'S REPORT
               Came in           Got    Bought a     Went   Gave up   Sold as a
    Good           for   Sold     it  substitute  without  the meal  substitute
    onions       1,497  1,090  1,090           0        0       407           0
    tomatoes     1,037    310    310         445        5       277           0
    beef           862    407    407         173       20       262           0
    spinach        502      0      0         221       86       195           0
    pasta          419    446    384           0        0        35          62
    tortillas      406      0      0         275       25       106           0
    cheddar        389    381    258           0        0       131         123
    beans          354    449    315           0        0        39         134
    feta           321      0      0         123       29       169           0
    butter         319    202    202          65        0        52           0
    rice           309    347    173           7        0       129         174
    chicken        286    289    237          13        0        36          52
    potatoes       267    215    208           0        0        59           7
    bread          227    288    179           0        1        47         109
    cabbage        197    368    147           0        2        48         221
    tofu           129      0      0           0        0       129           0
    eggs           108    101    101           0        0         7           0
    noodles         75      0      0          70        0         5           0
    ketchup         26    468     23           0        0         3         445
    margarine        0     65      0           0        0         0          65

    The register flattered ketchup: you sold 468, but people came in for 26.
    The register hid spinach: people came in for 502, but you sold 0.
    The meal most often abandoned was a Greek salad (162 times).
    The cooking show's dish was tacos.

    Of 3,917 meals in the neighborhood, you supplied 406 just as planned, 1,043
    were made with what you had, 545 were abandoned and 1,923 went to the
    supermarket.
    Of 6,219 items delivered, 5,426 were sold, 655 were thrown out and 138 are on
    the shelf.

    Your profit for the year: $1,530.30, after $0.00 in wages.
    Had you changed nothing: $1,099.90.
    People are surprised to hear that the shop is still open.
    """
  expect replay(transcript, seed: 2) == transcript
}

test "quitting gives the report for the weeks opened" {
  transcript = """
    > open 40
    THE REGISTER, weeks 1 to 40
      onions     799  $1,038.70        tomatoes   240    $696.00
      ketchup    377    $716.30        bread      233    $605.80
      beans      336    $436.80        chicken    207  $1,138.50
      pasta      330    $495.00        butter     154    $554.40
      cheddar    313  $1,126.80        potatoes   149    $327.80
      beef       310  $2,015.00        eggs        83    $265.60
      rice       269    $591.80        margarine   55     $88.00
      cabbage    255    $382.50
    Thrown out: 158 onions, 113 chicken, 100 pasta, 96 cabbage, 69 eggs, 50 rice,
    50 potatoes, 47 bread, 43 margarine, 41 ketchup, 33 cheddar, 24 beans, 10 beef
    and 6 butter.
    Takings $10,479.00, less goods $5,000.50, waste $985.90 and rent $3,600.00.
    Profit: $892.60

    About 15 of the 30 households came in each week.
    For a while, everyone was talking about a dish from a cooking show.
    > quit
    You hang up your apron.

    THE YEAR'S REPORT, after 40 weeks
               Came in        Got    Bought a     Went   Gave up   Sold as a
    Good           for  Sold   it  substitute  without  the meal  substitute
    onions       1,133   799  799           0        0       334           0
    tomatoes       872   240  240         357        5       270           0
    beef           640   310  310         122       18       190           0
    spinach        408     0    0         165       67       176           0
    tortillas      357     0    0         229       15       113           0
    pasta          328   330  294           0        0        34          36
    cheddar        327   313  214           0        0       113          99
    beans          300   336  248           0        5        47          88
    feta           275     0    0          99       24       152           0
    butter         250   154  154          55        0        41           0
    rice           235   269  129           4        0       102         140
    chicken        204   207  167           6        0        31          40
    bread          183   233  140           0        1        42          93
    potatoes       159   149  145           0        0        14           4
    cabbage        101   255   90           0        2         9         165
    tofu           100     0    0           0        0       100           0
    eggs            90    83   83           0        0         7           0
    noodles         42     0    0          40        0         2           0
    ketchup         23   377   20           0        0         3         357
    margarine        0    55    0           0        0         0          55

    The register flattered ketchup: you sold 377, but people came in for 23.
    The register hid spinach: people came in for 408, but you sold 0.
    The meal most often abandoned was a Greek salad (145 times).
    The cooking show's dish was tacos.

    Of 3,010 meals in the neighborhood, you supplied 283 just as planned, 813 were
    made with what you had, 454 were abandoned and 1,460 went to the supermarket.
    Of 5,040 items delivered, 4,110 were sold, 840 were thrown out and 90 are on
    the shelf.

    Your profit so far: $892.60, after $0.00 in wages.
    Had you changed nothing: $892.60.
    People are surprised to hear that the shop is still open.
    """
  expect replay(transcript, seed: 2) == transcript
}

test "quitting before the first week gives no report" {
  transcript = """
    > keep pasta 12
    pasta: 7 inches, room for 21, kept at 12. The next van brings 12.
    Free shelf: 0 of 96 inches.
    > quit
    You hang up your apron.
    """
  expect replay(transcript, seed: 2) == transcript
}

test "a quitter's profit is set beside Aunt Vera's for as many weeks" {
  transcript = """
    > shelf cabbage 3 ketchup 2 margarine 1 beans 4 spinach 6 tomatoes 12 tortillas 4 feta 3 butter 3 beef 6
    cabbage: 3 inches, room for 6, 6 a week on order.
    ketchup: 2 inches, room for 6, 5 a week on order.
    margarine: 1 inch, room for 4, 1 a week on order.
    beans: 4 inches, room for 16, 5 a week on order.
    spinach: 6 inches, room for 12, none on order yet.
    tomatoes: 12 inches, room for 24, 6 a week on order.
    tortillas: 4 inches, room for 12, none on order yet.
    feta: 3 inches, room for 12, none on order yet.
    butter: 3 inches, room for 12, 4 a week on order.
    beef: 6 inches, room for 12, 5 a week on order.
    Free shelf: 0 of 96 inches.
    > keep spinach 10 tomatoes 22 tortillas 12 feta 10 butter 10 beef 12 onions 32
    spinach: 6 inches, room for 12, kept at 10. The next van brings 10.
    tomatoes: 12 inches, room for 24, kept at 22. The next van brings 22.
    tortillas: 4 inches, room for 12, kept at 12. The next van brings 12.
    feta: 3 inches, room for 12, kept at 10. The next van brings 10.
    butter: 3 inches, room for 12, kept at 10. The next van brings 10.
    beef: 6 inches, room for 12, kept at 12. The next van brings 12.
    onions: 8 inches, room for 32, kept at 32. The next van brings 32.
    Free shelf: 0 of 96 inches.
    > open 26
    THE REGISTER, weeks 1 to 26
      onions     371    $482.30        cabbage    124    $186.00
      tomatoes   292    $846.80        beans      113    $146.90
      spinach    260    $702.00        ketchup     93    $176.70
      feta       251  $1,054.20        eggs        71    $227.20
      cheddar    234    $842.40        potatoes    62    $136.40
      tortillas  194    $504.40        butter      59    $212.40
      beef       161  $1,046.50        rice        56    $123.20
      bread      145    $377.00        pasta       52     $78.00
      chicken    128    $704.00
    Thrown out: 280 tomatoes, 151 beef, 146 rice, 37 ketchup, 32 cabbage, 25 eggs,
    22 margarine, 15 butter, 11 bread, 10 potatoes, 7 beans, 3 tortillas and 2
    chicken.
    Takings $7,846.40, less goods $3,622.00, waste $1,171.70 and rent $2,340.00.
    Profit: $712.70

    Kept       Level  Delivered  Sold  Thrown out  Weeks sold out
    tortillas     12        206   194           3               6
    butter        10         79    59          15               0
    feta          10        251   251           0              22
    beef          12        312   161         151               0
    tomatoes      22        572   292         280               0
    onions        32        382   371           0               0
    spinach       10        260   260           0              26

    About 18 of the 30 households came in each week.
    For a while, everyone was talking about a dish from a cooking show.
    > quit
    You hang up your apron.

    THE YEAR'S REPORT, after 26 weeks
               Came in        Got    Bought a     Went   Gave up   Sold as a
    Good           for  Sold   it  substitute  without  the meal  substitute
    onions         672   371  371           0        0       301           0
    spinach        561   260  260          92       43       166           0
    cheddar        401   234  220          29       24       128          14
    chicken        393   128  127          49       45       172           1
    tomatoes       385   292  292           0        0        93           0
    beef           323   161  161           0        0       162           0
    feta           313   251  222          14        8        69          29
    tortillas      272   194  191           0        0        81           3
    bread          226   145  145           3        1        77           0
    rice           186    56   47           0        0       139           9
    ketchup        161    93   93           0        5        63           0
    noodles        105     0    0          36        0        69           0
    beans          101   113   64           0        9        28          49
    tofu            95     0    0           4        0        91           0
    eggs            78    71   68           0        0        10           3
    butter          73    59   59           0        0        14           0
    potatoes        70    62   62           0        0         8           0
    cabbage         44   124   32           0        6         6          92
    pasta           27    52   25           0        0         2          27
    margarine        0     0    0           0        0         0           0

    The register flattered cabbage: you sold 124, but people came in for 44.
    The register hid noodles: people came in for 105, but you sold 0.
    The meal most often abandoned was mapo tofu (91 times).
    The cooking show's dish was noodle soup.

    Of 1,926 meals in the neighborhood, you supplied 456 just as planned, 256 were
    made with what you had, 439 were abandoned and 775 went to the supermarket.
    Of 3,466 items delivered, 2,666 were sold, 741 were thrown out and 59 are on
    the shelf.

    Your profit so far: $712.70, after $0.00 in wages.
    Had you changed nothing: -$233.80.
    It's a handy shop, people say, if you don't mind what you get.
    """
  expect replay(transcript, seed: 10) == transcript
}

test "a quitter pays for every chat, even those since the shop last opened" {
  transcript = """
    > open 12
    THE REGISTER, weeks 1 to 12
      cheddar    198  $712.80        ketchup     53  $100.70
      bread      175  $455.00        pasta       49   $73.50
      eggs       122  $390.40        butter      48  $172.80
      beef        91  $591.50        chicken     35  $192.50
      onions      82  $106.60        potatoes    23   $50.60
      margarine   72  $115.20        rice        12   $26.40
      tomatoes    72  $208.80        beans        5    $6.50
      cabbage     56   $84.00
    Thrown out: 17 bread, 13 chicken, 8 cheddar, 5 beef, 4 potatoes, 4 eggs, 4
    margarine, 4 cabbage and 1 rice.
    Takings $3,287.30, less goods $1,587.90, waste $105.20 and rent $1,080.00.
    Profit: $514.20

    About 16 of the 30 households came in each week.
    > chat
    You pay $8.00 to have the till minded, and step outside.
    Mr. Eriksen: "I made omelets, but with margarine instead of butter,
        cheddar instead of feta and no spinach. I made a stir-fry, but with pasta
        instead of noodles, chicken instead of tofu and cabbage instead of
        spinach. I made grilled cheese, but with margarine instead of butter."
    Mrs. Fontaine: "I made shakshuka, but with cheddar instead of feta. I made
        tacos, but with bread instead of tortillas."
    Mr. Gallagher: "I made tacos, but with bread instead of tortillas. I made
        omelets, but with margarine instead of butter, cheddar instead of feta and
        no spinach."
    Ms. Haddad: "I made a stir-fry, but with pasta instead of noodles, chicken
        instead of tofu and cabbage instead of spinach. I gave up on omelets: you
        had no butter."
    > open 14
    THE REGISTER, weeks 13 to 26
      cheddar    242  $871.20        cabbage     63   $94.50
      bread      191  $496.60        butter      56  $201.60
      beef       109  $708.50        pasta       47   $70.50
      onions      89  $115.70        chicken     39  $214.50
      eggs        86  $275.20        potatoes    23   $50.60
      margarine   76  $121.60        beans       20   $26.00
      ketchup     71  $134.90        rice        10   $22.00
      tomatoes    70  $203.00
    Thrown out: 64 eggs, 37 margarine, 33 bread, 21 cabbage, 20 potatoes, 18
    pasta, 18 rice, 17 chicken, 14 cheddar, 14 tomatoes, 13 onions and 3 beef.
    Takings $3,606.40, less goods $1,751.10, waste $336.80 and rent $1,260.00.
    Profit: $258.50

    About 14 of the 30 households came in each week.
    For a while, everyone was talking about a dish from a cooking show.
    > chat
    You pay $8.00 to have the till minded, and step outside.
    Mr. Bianchi: "I made tacos, but with bread instead of tortillas and no
        tomatoes. I made grilled cheese, but with margarine instead of butter."
    Dr. Chaudhry: "I made grilled cheese, but with margarine instead of
        butter. I made tacos, but with bread instead of tortillas. I gave up on a
        Greek salad: you had no tomatoes."
    Mr. Jankowski: "I made spaghetti, but with ketchup instead of tomatoes. I
        made tacos, but with bread instead of tortillas, chicken instead of beef
        and ketchup instead of tomatoes. I hardly shop anywhere else."
    Mrs. Mbeki: "I made grilled cheese, but with margarine instead of butter.
        I gave up on shakshuka: you had no tomatoes."
    > chat
    You pay $8.00 to have the till minded, and step outside.
    Ms. Nguyen: "You had everything for spaghetti. I made omelets, but with
        margarine instead of butter, cheddar instead of feta and no spinach. I
        made shakshuka, but with cheddar instead of feta."
    Mrs. Petrov: "You had everything for grilled cheese. I gave up on mapo
        tofu: you had no tofu. I made tacos, but with bread instead of tortillas."
    Dr. Santos: "You had everything for grilled cheese. I gave up on mapo
        tofu: you had no tofu. I made tacos, but with bread instead of tortillas."
    Ms. Vargas: "I gave up on a Greek salad: you had no tomatoes. I made
        spaghetti, but with ketchup instead of tomatoes and beans instead of
        beef."
    > register
    THE REGISTER, weeks 1 to 26
      cheddar    440  $1,584.00        cabbage    119    $178.50
      bread      366    $951.60        butter     104    $374.40
      eggs       208    $665.60        pasta       96    $144.00
      beef       200  $1,300.00        chicken     74    $407.00
      onions     171    $222.30        potatoes    46    $101.20
      margarine  148    $236.80        beans       25     $32.50
      tomatoes   142    $411.80        rice        22     $48.40
      ketchup    124    $235.60
    Thrown out: 68 eggs, 50 bread, 41 margarine, 30 chicken, 25 cabbage, 24
    potatoes, 22 cheddar, 19 rice, 18 pasta, 14 tomatoes, 13 onions and 8 beef.
    Takings $6,893.70, less goods $3,339.00, waste $442.00 and rent $2,340.00.
    Profit: $772.70
    > quit
    You hang up your apron.

    THE YEAR'S REPORT, after 26 weeks
               Came in        Got    Bought a     Went   Gave up   Sold as a
    Good           for  Sold   it  substitute  without  the meal  substitute
    cheddar        427   440  296           0        1       130         144
    beef           408   200  200          30        2       176           0
    bread          362   366  274           0        3        85          92
    tomatoes       309   142  142          62       12        93           0
    onions         304   171  171           0        0       133           0
    butter         288   104  104         148        0        36           0
    spinach        274     0    0          78      117        79           0
    feta           266     0    0         144       57        65           0
    eggs           229   208  189           0        0        40          19
    tortillas      163     0    0          93        0        70           0
    tofu           157     0    0          60        0        97           0
    ketchup        107   124   62           0        3        42          62
    rice            97    22   11           0        0        86          11
    noodles         85     0    0          72        0        13           0
    potatoes        53    46   46           0        0         7           0
    chicken         52    74   23           0        0        29          51
    cabbage         47   119   41           0        0         6          78
    pasta           35    96   34           0        0         1          62
    beans            9    25    5           0        1         3          20
    margarine        0   148    0           0        0         0         148

    The register flattered margarine: you sold 148, but people came in for 0.
    The register hid spinach: people came in for 274, but you sold 0.
    The meal most often abandoned was mapo tofu (86 times).
    The cooking show's dish was burgers.

    Of 1,946 meals in the neighborhood, you supplied 168 just as planned, 489 were
    made with what you had, 303 were abandoned and 986 went to the supermarket.
    Of 2,730 items delivered, 2,285 were sold, 332 were thrown out and 113 are on
    the shelf.

    Your profit so far: $748.70, after $24.00 in wages.
    Had you changed nothing: $772.70.
    People are surprised to hear that the shop is still open.
    """
  expect replay(transcript, seed: 7) == transcript
}

test "shares and levels typed since the shop last opened don't change the report" {
  transcript = """
    > open 30
    THE REGISTER, weeks 1 to 30
      onions     513    $666.90        beans      150    $195.00
      cheddar    370  $1,332.00        rice       142    $312.40
      cabbage    227    $340.50        margarine  136    $217.60
      bread      226    $587.60        butter     120    $432.00
      pasta      222    $333.00        beef       103    $669.50
      chicken    187  $1,028.50        ketchup     93    $176.70
      tomatoes   180    $522.00        potatoes    92    $202.40
      eggs       151    $483.20
    Thrown out: 104 bread, 65 cheddar, 63 onions, 53 chicken, 53 cabbage, 48 eggs,
    35 rice, 23 margarine, 22 potatoes and 17 beef.
    Takings $7,499.30, less goods $3,554.10, waste $664.00 and rent $2,700.00.
    Profit: $581.20

    About 15 of the 30 households came in each week.
    For a while, everyone was talking about a dish from a cooking show.
    > shelf ketchup 0 tofu 5
    ketchup: no shelf, and none on order.
    tofu: 5 inches, room for 15, none on order yet.
    Free shelf: 5 of 96 inches.
    To make room when the van comes, you'll throw out 27 ketchup.
    > keep tofu 12
    tofu: 5 inches, room for 15, kept at 12. The next van brings 12.
    Free shelf: 5 of 96 inches.
    > quit
    You hang up your apron.

    THE YEAR'S REPORT, after 30 weeks
               Came in        Got    Bought a     Went   Gave up   Sold as a
    Good           for  Sold   it  substitute  without  the meal  substitute
    onions         755   513  513           0        0       242           0
    tomatoes       440   180  180          83        0       177           0
    spinach        426     0    0         163      125       138           0
    butter         314   120  120         136        0        58           0
    feta           292     0    0         174        0       118           0
    cheddar        257   370  196           0        0        61         174
    bread          249   226  207           0        0        42          19
    noodles        233     0    0         208        0        25           0
    beef           217   103  103          25        3        86           0
    tofu           193     0    0         136        0        57           0
    beans          174   150  129           0        1        44          21
    tortillas      149     0    0         101        1        47           0
    eggs           129   151  109           0        0        20          42
    chicken        118   187   87           2        0        29         100
    potatoes       106    92   92           0        0        14           0
    pasta           96   222   57           0        0        39         165
    cabbage         66   227   64           0        0         2         163
    rice            63   142   17           0        0        46         125
    ketchup         10    93   10           0        0         0          83
    margarine        0   136    0           0        0         0         136

    The register flattered cabbage: you sold 227, but people came in for 66.
    The register hid spinach: people came in for 426, but you sold 0.
    The meal most often abandoned was a Greek salad (98 times).
    The cooking show's dish was spaghetti.

    Of 2,243 meals in the neighborhood, you supplied 184 just as planned, 634 were
    made with what you had, 323 were abandoned and 1,102 went to the supermarket.
    Of 3,540 items delivered, 2,912 were sold, 483 were thrown out and 145 are on
    the shelf.

    Your profit so far: $581.20, after $0.00 in wages.
    Had you changed nothing: $581.20.
    People are surprised to hear that the shop is still open.
    """
  expect replay(transcript, seed: 9) == transcript
}

test "quitting with one week left gives the report so far" {
  transcript = """
    > order chicken 4
    chicken: 7 inches, room for 14, 4 a week on order.
    Free shelf: 0 of 96 inches.
    > open 51
    THE REGISTER, weeks 1 to 51
      onions     810  $1,053.00        rice       300    $660.00
      beans      688    $894.40        cabbage    225    $337.50
      cheddar    639  $2,300.40        chicken    203  $1,116.50
      ketchup    621  $1,179.90        butter     167    $601.20
      bread      533  $1,385.80        potatoes   153    $336.60
      pasta      431    $646.50        eggs        88    $281.60
      beef       407  $2,645.50        margarine   36     $57.60
      tomatoes   306    $887.40
    Thrown out: 349 onions, 221 pasta, 216 cabbage, 181 ketchup, 169 cheddar, 154
    rice, 130 bread, 45 potatoes, 44 margarine, 37 butter, 24 beans, 13 eggs, 1
    beef and 1 chicken.
    Takings $14,383.90, less goods $6,904.90, waste $1,458.80 and rent $4,590.00.
    Profit: $1,430.20

    About 15 of the 30 households came in each week.
    For a while, everyone was talking about a dish from a cooking show.
    > quit
    You hang up your apron.

    THE YEAR'S REPORT, after 51 weeks
               Came in        Got    Bought a     Went   Gave up   Sold as a
    Good           for  Sold   it  substitute  without  the meal  substitute
    onions       1,056   810  810           0        0       246           0
    beef           992   407  407         326       41       218           0
    tomatoes       827   306  306         391       10       120           0
    cheddar        777   639  596           0        0       181          43
    spinach        488     0    0         212      109       167           0
    tortillas      450     0    0         357        3        90           0
    pasta          372   431  332           0        0        40          99
    beans          369   688  298           0        3        68         390
    bread          345   533  271           0        1        73         262
    butter         329   167  167          36        0       126           0
    rice           322   300  205           0        0       117          95
    chicken        320   203  135          89        0        96          68
    ketchup        283   621  230           0        0        53         391
    potatoes       206   153  153           0        0        53           0
    tofu           181     0    0          80        0       101           0
    noodles        155     0    0          99        0        56           0
    feta           132     0    0          43        8        81           0
    eggs           126    88   51           0        0        75          37
    cabbage         19   225   13           0        0         6         212
    margarine        0    36    0           0        0         0          36

    The register flattered ketchup: you sold 621, but people came in for 283.
    The register hid spinach: people came in for 488, but you sold 0.
    The meal most often abandoned was mapo tofu (74 times).
    The cooking show's dish was omelets.

    Of 3,843 meals in the neighborhood, you supplied 404 just as planned, 1,053
    were made with what you had, 502 were abandoned and 1,884 went to the
    supermarket.
    Of 7,293 items delivered, 5,607 were sold, 1,585 were thrown out and 101 are
    on the shelf.

    Your profit so far: $1,430.20, after $0.00 in wages.
    Had you changed nothing: $2,577.80.
    People are surprised to hear that the shop is still open.
    """
  expect replay(transcript, seed: 5) == transcript
}

test "opening that last week gives the whole year's report" {
  transcript = """
    > order chicken 4
    chicken: 7 inches, room for 14, 4 a week on order.
    Free shelf: 0 of 96 inches.
    > open 51
    THE REGISTER, weeks 1 to 51
      onions     810  $1,053.00        rice       300    $660.00
      beans      688    $894.40        cabbage    225    $337.50
      cheddar    639  $2,300.40        chicken    203  $1,116.50
      ketchup    621  $1,179.90        butter     167    $601.20
      bread      533  $1,385.80        potatoes   153    $336.60
      pasta      431    $646.50        eggs        88    $281.60
      beef       407  $2,645.50        margarine   36     $57.60
      tomatoes   306    $887.40
    Thrown out: 349 onions, 221 pasta, 216 cabbage, 181 ketchup, 169 cheddar, 154
    rice, 130 bread, 45 potatoes, 44 margarine, 37 butter, 24 beans, 13 eggs, 1
    beef and 1 chicken.
    Takings $14,383.90, less goods $6,904.90, waste $1,458.80 and rent $4,590.00.
    Profit: $1,430.20

    About 15 of the 30 households came in each week.
    For a while, everyone was talking about a dish from a cooking show.
    > open
    THE REGISTER, week 52
      onions    19  $24.70        cabbage    7  $10.50
      beans     16  $20.80        rice       6  $13.20
      bread     13  $33.80        tomatoes   6  $17.40
      cheddar   13  $46.80        butter     4  $14.40
      ketchup   13  $24.70        chicken    4  $22.00
      pasta     11  $16.50        potatoes   2   $4.40
      beef       8  $52.00        eggs       1   $3.20
    Thrown out: 5 onions, 3 pasta, 3 cabbage, 2 rice and 2 margarine.
    Takings $304.40, less goods $145.60, waste $10.30 and rent $90.00.
    Profit: $58.50

    19 of the 30 households came in.

    THE YEAR'S REPORT
               Came in        Got    Bought a     Went   Gave up   Sold as a
    Good           for  Sold   it  substitute  without  the meal  substitute
    onions       1,089   829  829           0        0       260           0
    beef         1,019   415  415         334       42       228           0
    tomatoes       852   312  312         403       11       126           0
    cheddar        793   652  609           0        0       184          43
    spinach        500     0    0         219      110       171           0
    tortillas      464     0    0         368        3        93           0
    pasta          383   442  340           0        0        43         102
    beans          376   704  303           0        3        70         401
    bread          350   546  274           0        1        75         272
    rice           333   306  210           0        0       123          96
    butter         333   171  171          36        0       126           0
    chicken        329   207  137          92        0       100          70
    ketchup        286   634  231           0        0        55         403
    potatoes       209   155  155           0        0        54           0
    tofu           188     0    0          83        0       105           0
    noodles        160     0    0         102        0        58           0
    feta           132     0    0          43        8        81           0
    eggs           126    89   51           0        0        75          38
    cabbage         20   232   13           0        0         7         219
    margarine        0    36    0           0        0         0          36

    The register flattered ketchup: you sold 634, but people came in for 286.
    The register hid spinach: people came in for 500, but you sold 0.
    The meal most often abandoned was mapo tofu (77 times).
    The cooking show's dish was omelets.

    Of 3,921 meals in the neighborhood, you supplied 411 just as planned, 1,078
    were made with what you had, 519 were abandoned and 1,913 went to the
    supermarket.
    Of 7,436 items delivered, 5,730 were sold, 1,600 were thrown out and 106 are
    on the shelf.

    Your profit for the year: $1,488.70, after $0.00 in wages.
    Had you changed nothing: $2,681.90.
    People are surprised to hear that the shop is still open.
    """
  expect replay(transcript, seed: 5) == transcript
}

test "before week 8, a customer's habit is judged on the weeks opened so far" {
  transcript = """
    > open 5
    THE REGISTER, weeks 1 to 5
      onions     69   $89.70        chicken    28  $154.00
      cheddar    47  $169.20        beans      22   $28.60
      pasta      40   $60.00        eggs       21   $67.20
      beef       40  $260.00        rice       19   $41.80
      ketchup    38   $72.20        butter     18   $64.80
      tomatoes   30   $87.00        potatoes    9   $19.80
      bread      29   $75.40        margarine   5    $8.00
      cabbage    29   $43.50
    Thrown out: 6 bread, 2 butter and 2 chicken.
    Takings $1,241.20, less goods $597.90, waste $16.20 and rent $450.00.
    Profit: $177.10

    About 17 of the 30 households came in each week.
    > chat
    You pay $8.00 to have the till minded, and step outside.
    Mrs. Abara: "You had everything for a stew. I gave up on quesadillas: you
        had no tortillas."
    Mr. Bianchi: "I gave up on spaghetti: you had no pasta. I made a stew, but
        with chicken instead of beef."
    Mr. Gallagher: "I gave up on quesadillas: you had no tortillas. I made
        omelets, but with cheddar instead of feta and no spinach. I gave up on
        mapo tofu: you had no tofu. To be honest, I mostly go to the supermarket
        now."
    Ms. Haddad: "You had everything for spaghetti. I made a curry, but with
        cabbage instead of spinach. I made tacos, but with bread instead of
        tortillas."
    """
  expect replay(transcript, seed: 112) == transcript
}

test "before the first week there are recipes, but no register and no notes" {
  transcript = """
    > recipes
    AUNT VERA'S COOKBOOK
    spaghetti: pasta and tomatoes, with beef and onions if possible
    tacos: tortillas and beef, with tomatoes and cheddar if possible
    a stir-fry: noodles and tofu, with spinach and onions if possible
    a curry: rice, chicken and onions, with spinach if possible
    omelets: eggs and butter, with feta and spinach if possible
    grilled cheese: bread, cheddar and butter
    mapo tofu: tofu and rice, with beef and onions if possible
    shakshuka: eggs and tomatoes, with feta and bread if possible (spring)
    quesadillas: tortillas and cheddar, with chicken and spinach if possible
        (spring)
    a Greek salad: tomatoes and feta, with spinach and onions if possible
        (summer)
    burgers: beef and bread, with ketchup and cheddar if possible (summer)
    chili: beans and tomatoes, with tortillas and onions if possible (autumn)
    baked potatoes: potatoes and butter, with cheddar and beans if possible
        (autumn)
    a stew: beef, potatoes and onions, with cabbage if possible (winter)
    noodle soup: chicken and noodles, with onions if possible (winter)
    > register
    The register is empty. Open the shop first.
    > notes
    You have no notes from then. Try a chat.
    """
  expect replay(transcript, seed: 3) == transcript
}

test "a third chat in a week is refused, and the notes add up the other two" {
  transcript = """
    > open
    THE REGISTER, week 1
      bread     14  $36.40        onions     4   $5.20
      eggs      12  $38.40        pasta      2   $3.00
      cheddar   12  $43.20        cabbage    2   $3.00
      ketchup   10  $19.00        rice       1   $2.20
      tomatoes   6  $17.40        potatoes   1   $2.20
      beef       5  $32.50        chicken    1   $5.50
    Thrown out: 2 chicken and 1 beef.
    Takings $208.00, less goods $100.20, waste $9.00 and rent $90.00.
    Profit: $8.80

    15 of the 30 households came in.
    > chat
    You pay $8.00 to have the till minded, and step outside.
    Mrs. Abara: "I made shakshuka, but with ketchup instead of tomatoes and
        cheddar instead of feta. I gave up on quesadillas: you had no tortillas."
    Ms. Delgado: "I made shakshuka, but with ketchup instead of tomatoes and
        cheddar instead of feta. I gave up on quesadillas: you had no tortillas. I
        made a stir-fry, but with rice instead of noodles, chicken instead of tofu
        and cabbage instead of spinach."
    Mr. Gallagher: "I made shakshuka, but with ketchup instead of tomatoes and
        no feta. I gave up on quesadillas: you had no tortillas."
    Mrs. Ito: "I gave up on quesadillas: you had no tortillas. I made tacos,
        but with bread instead of tortillas and ketchup instead of tomatoes."
    > chat
    You pay $8.00 to have the till minded, and step outside.
    Mr. Lindqvist: "I gave up on quesadillas: you had no tortillas. I gave up
        on a Greek salad: you had no tomatoes. I made shakshuka, but with ketchup
        instead of tomatoes and cheddar instead of feta."
    Mrs. Petrov: "I gave up on a Greek salad: you had no tomatoes. I gave up
        on quesadillas: you had no tortillas. I made shakshuka, but with ketchup
        instead of tomatoes and cheddar instead of feta."
    Miss Quill: "I gave up on quesadillas: you had no tortillas. I made
        shakshuka, but with ketchup instead of tomatoes and cheddar instead of
        feta."
    Mr. Rosen: "I made shakshuka, but with cheddar instead of feta. I made
        tacos, but with bread instead of tortillas. I gave up on quesadillas: you
        had no tortillas."
    > chat
    You've no more hours to spare until you've opened for another week.
    > notes
    YOUR NOTES, on 8 visits
    Good       Came in for  Got it  Bought as a substitute
    tomatoes            11       2                       0
    spinach             11       0                       0
    tortillas           10       0                       0
    cheddar             10       2                       6
    feta                 9       0                       0
    chicken              8       0                       1
    bread                7       7                       2
    eggs                 7       7                       0
    onions               3       1                       0
    beef                 2       2                       0
    noodles              1       0                       0
    tofu                 1       0                       0
    rice                 0       0                       1
    ketchup              0       0                       7
    cabbage              0       0                       1
    If every household came in, you'd have 30 visits a week.
    """
  expect replay(transcript, seed: 4) == transcript
}

test "the notes go back just as many weeks as you ask for" {
  transcript = """
    > open
    THE REGISTER, week 1
      cheddar    13  $46.80        butter      4  $14.40
      onions     10  $13.00        beef        4  $26.00
      chicken     9  $49.50        margarine   3   $4.80
      bread       8  $20.80        ketchup     3   $5.70
      cabbage     8  $12.00        pasta       2   $3.00
      rice        7  $15.40        potatoes    2   $4.40
      eggs        6  $19.20        beans       1   $1.30
      tomatoes    5  $14.50
    Nothing was thrown out.
    Takings $250.80, less goods $120.60, waste $0.00 and rent $90.00.
    Profit: $40.20

    18 of the 30 households came in.
    > chat
    You pay $8.00 to have the till minded, and step outside.
    Mrs. Abara: "I gave up on quesadillas: you had no tortillas. I made a
        curry, but with cabbage instead of spinach."
    Mr. Bianchi: "I made shakshuka, but with cheddar instead of feta. I gave
        up on quesadillas: you had no tortillas."
    Mr. Eriksen: "You had everything for burgers. I gave up on quesadillas:
        you had no tortillas."
    Mrs. Fontaine: "You had everything for burgers. I made noodle soup, but
        with pasta instead of noodles and no onions. I gave up on a curry: you had
        no rice or chicken or onions."
    > open
    THE REGISTER, week 2
      cheddar    15  $54.00        tomatoes    5  $14.50
      onions     10  $13.00        butter      4  $14.40
      bread       8  $20.80        beef        4  $26.00
      eggs        8  $25.60        ketchup     3   $5.70
      chicken     8  $44.00        pasta       2   $3.00
      cabbage     8  $12.00        potatoes    2   $4.40
      rice        7  $15.40        beans       2   $2.60
      margarine   5   $8.00
    Thrown out: 1 chicken.
    Takings $263.40, less goods $126.60, waste $2.80 and rent $90.00.
    Profit: $44.00

    20 of the 30 households came in.
    > chat
    You pay $8.00 to have the till minded, and step outside.
    Dr. Chaudhry: "I gave up on quesadillas: you had no tortillas or cheddar.
        I gave up on grilled cheese: you had no bread or cheddar or butter."
    Ms. Delgado: "I gave up on quesadillas: you had no tortillas. I made a
        curry, but with cabbage instead of spinach."
    Mr. Gallagher: "I made a curry, but with cabbage instead of spinach. I
        made omelets, but with cheddar instead of feta and no spinach."
    Mrs. Ito: "I gave up on quesadillas: you had no tortillas. I gave up on a
        curry: you had no rice or onions."
    > open
    THE REGISTER, week 3
      cheddar    10  $36.00        butter      4  $14.40
      bread       8  $20.80        beef        4  $26.00
      chicken     6  $33.00        tomatoes    3   $8.70
      onions      6   $7.80        ketchup     3   $5.70
      rice        5  $11.00        pasta       1   $1.50
      eggs        5  $16.00        margarine   1   $1.60
      cabbage     5   $7.50
    Thrown out: 3 chicken and 2 tomatoes.
    Takings $190.00, less goods $91.90, waste $10.80 and rent $90.00.
    Profit: -$2.70

    12 of the 30 households came in.
    > notes 1
    You have no notes from then. Try a chat.
    > notes 2
    YOUR NOTES, on 4 visits
    Good       Came in for  Got it  Bought as a substitute
    spinach              7       0                       0
    chicken              6       2                       0
    cheddar              4       0                       1
    tortillas            3       0                       0
    rice                 3       2                       0
    onions               3       2                       0
    butter               2       1                       0
    bread                1       0                       0
    eggs                 1       1                       0
    feta                 1       0                       0
    cabbage              0       0                       2
    If every household came in, you'd have 30 visits a week.
    > notes 3
    YOUR NOTES, on 8 visits
    Good       Came in for  Got it  Bought as a substitute
    chicken             12       4                       0
    spinach             12       0                       0
    cheddar              9       2                       2
    tortillas            6       0                       0
    onions               6       3                       0
    rice                 5       3                       0
    bread                4       3                       0
    eggs                 2       2                       0
    butter               2       1                       0
    feta                 2       0                       0
    beef                 2       2                       0
    ketchup              2       2                       0
    noodles              1       0                       0
    tomatoes             1       1                       0
    pasta                0       0                       1
    cabbage              0       0                       3
    If every household came in, you'd have 30 visits a week.
    """
  expect replay(transcript, seed: 6) == transcript
}

test "a chat with nobody left is refused, and costs nothing" {
  transcript = """
    > order bread 0 pasta 0 rice 0 potatoes 0 eggs 0 butter 0 margarine 0 cheddar 0 beef 0 chicken 0 beans 0 tomatoes 0 ketchup 0 onions 0 cabbage 0
    bread: 8 inches, room for 16, none on order yet.
    pasta: 7 inches, room for 21, none on order yet.
    rice: 4 inches, room for 12, none on order yet.
    potatoes: 5 inches, room for 10, none on order yet.
    eggs: 7 inches, room for 14, none on order yet.
    butter: 1 inch, room for 4, none on order yet.
    margarine: 6 inches, room for 24, none on order yet.
    cheddar: 6 inches, room for 24, none on order yet.
    beef: 4 inches, room for 8, none on order yet.
    chicken: 7 inches, room for 14, none on order yet.
    beans: 8 inches, room for 32, none on order yet.
    tomatoes: 3 inches, room for 6, none on order yet.
    ketchup: 10 inches, room for 30, none on order yet.
    onions: 8 inches, room for 32, none on order yet.
    cabbage: 12 inches, room for 24, none on order yet.
    Free shelf: 0 of 96 inches.
    > open 9
    THE REGISTER, weeks 1 to 9
    Nothing sold.
    Nothing was thrown out.
    Takings $0.00, less goods $0.00, waste $0.00 and rent $810.00.
    Profit: -$810.00

    About 11 of the 30 households came in each week.
    > chat
    You pay $8.00 to have the till minded, and step outside.
    Mr. Rosen: "I gave up on a Greek salad: you had no tomatoes or feta. I
        gave up on quesadillas: you had no tortillas or cheddar. I gave up on
        chili: you had no beans or tomatoes. To be honest, I mostly go to the
        supermarket now."
    Mrs. Whitlock: "I gave up on shakshuka: you had no eggs or tomatoes. I
        gave up on quesadillas: you had no tortillas or cheddar. I gave up on mapo
        tofu: you had no tofu or rice."
    Nurse Adeyemi: "I gave up on tacos: you had no tortillas or beef. I gave
        up on quesadillas: you had no tortillas or cheddar."
    > chat
    There's nobody else who came in last week.
    > quit
    You hang up your apron.

    THE YEAR'S REPORT, after 9 weeks
               Came in        Got    Bought a     Went   Gave up   Sold as a
    Good           for  Sold   it  substitute  without  the meal  substitute
    spinach        142     0    0           0        0       142           0
    cheddar        132     0    0           0        0       132           0
    onions         111     0    0           0        0       111           0
    chicken        105     0    0           0        0       105           0
    tortillas      101     0    0           0        0       101           0
    tomatoes        54     0    0           0        0        54           0
    butter          45     0    0           0        0        45           0
    bread           43     0    0           0        0        43           0
    tofu            43     0    0           0        0        43           0
    beef            39     0    0           0        0        39           0
    noodles         36     0    0           0        0        36           0
    rice            27     0    0           0        0        27           0
    feta            23     0    0           0        0        23           0
    pasta           17     0    0           0        0        17           0
    beans           16     0    0           0        0        16           0
    potatoes         6     0    0           0        0         6           0
    eggs             6     0    0           0        0         6           0
    cabbage          2     0    0           0        0         2           0
    margarine        0     0    0           0        0         0           0
    ketchup          0     0    0           0        0         0           0

    The register hid spinach: people came in for 142, but you sold 0.
    The meal most often abandoned was quesadillas (85 times).

    Of 685 meals in the neighborhood, you supplied 0 just as planned, 0 were made
    with what you had, 249 were abandoned and 436 went to the supermarket.
    Of 0 items delivered, 0 were sold, 0 were thrown out and 0 are on the shelf.

    Your profit so far: -$818.00, after $8.00 in wages.
    Had you changed nothing: -$93.60.
    People are surprised to hear that the shop is still open.
    """
  expect replay(transcript, seed: 1) == transcript
}

test "a week that suits nearly all who came earns the second best closing line" {
  transcript = """
    > shelf bread 4 tortillas 4 pasta 5 noodles 2 rice 6 potatoes 1 eggs 1 butter 2 margarine 0 cheddar 5 feta 2 beef 16 chicken 9 tofu 2 beans 0 tomatoes 15 ketchup 0 onions 11 spinach 10 cabbage 1
    bread: 4 inches, room for 8, 8 a week on order.
    tortillas: 4 inches, room for 12, none on order yet.
    pasta: 5 inches, room for 15, 11 a week on order.
    noodles: 2 inches, room for 6, none on order yet.
    rice: 6 inches, room for 18, 9 a week on order.
    potatoes: 1 inch, room for 2, 2 a week on order.
    eggs: 1 inch, room for 2, 1 a week on order.
    butter: 2 inches, room for 8, 4 a week on order.
    margarine: no shelf, and none on order.
    cheddar: 5 inches, room for 20, 13 a week on order.
    feta: 2 inches, room for 8, none on order yet.
    beef: 16 inches, room for 32, 8 a week on order.
    chicken: 9 inches, room for 18, 13 a week on order.
    tofu: 2 inches, room for 6, none on order yet.
    beans: no shelf, and none on order.
    tomatoes: 15 inches, room for 30, 6 a week on order.
    ketchup: no shelf, and none on order.
    onions: 11 inches, room for 44, 22 a week on order.
    spinach: 10 inches, room for 20, none on order yet.
    cabbage: 1 inch, room for 2, 2 a week on order.
    Free shelf: 0 of 96 inches.
    > keep bread 8 tortillas 12 pasta 15 noodles 6 rice 18 potatoes 2 eggs 2 butter 8 cheddar 20 feta 8 beef 32 chicken 18 tofu 6 tomatoes 30 onions 44 spinach 20 cabbage 2
    bread: 4 inches, room for 8, kept at 8. The next van brings 8.
    tortillas: 4 inches, room for 12, kept at 12. The next van brings 12.
    pasta: 5 inches, room for 15, kept at 15. The next van brings 15.
    noodles: 2 inches, room for 6, kept at 6. The next van brings 6.
    rice: 6 inches, room for 18, kept at 18. The next van brings 18.
    potatoes: 1 inch, room for 2, kept at 2. The next van brings 2.
    eggs: 1 inch, room for 2, kept at 2. The next van brings 2.
    butter: 2 inches, room for 8, kept at 8. The next van brings 8.
    cheddar: 5 inches, room for 20, kept at 20. The next van brings 20.
    feta: 2 inches, room for 8, kept at 8. The next van brings 8.
    beef: 16 inches, room for 32, kept at 32. The next van brings 32.
    chicken: 9 inches, room for 18, kept at 18. The next van brings 18.
    tofu: 2 inches, room for 6, kept at 6. The next van brings 6.
    tomatoes: 15 inches, room for 30, kept at 30. The next van brings 30.
    onions: 11 inches, room for 44, kept at 44. The next van brings 44.
    spinach: 10 inches, room for 20, kept at 20. The next van brings 20.
    cabbage: 1 inch, room for 2, kept at 2. The next van brings 2.
    Free shelf: 0 of 96 inches.
    > open
    THE REGISTER, week 1
      onions     27   $35.10        tortillas   7   $18.20
      beef       20  $130.00        bread       4   $10.40
      tomatoes   19   $55.10        noodles     4    $8.80
      spinach    12   $32.40        butter      3   $10.80
      cheddar    11   $39.60        feta        3   $12.60
      chicken    11   $60.50        tofu        3    $9.60
      rice       10   $22.00        potatoes    1    $2.20
      pasta       9   $13.50        cabbage     1    $1.50
    Thrown out: 12 beef, 11 tomatoes, 8 spinach, 7 chicken and 4 bread.
    Takings $462.30, less goods $216.90, waste $87.20 and rent $90.00.
    Profit: $68.20

    Kept       Level  Delivered  Sold  Thrown out  Weeks sold out
    bread          8          8     4           4               0
    tortillas     12         12     7           0               0
    pasta         15         15     9           0               0
    noodles        6          6     4           0               0
    rice          18         18    10           0               0
    potatoes       2          2     1           0               0
    eggs           2          2     0           0               0
    butter         8          8     3           0               0
    cheddar       20         20    11           0               0
    feta           8          8     3           0               0
    beef          32         32    20          12               0
    chicken       18         18    11           7               0
    tofu           6          6     3           0               0
    tomatoes      30         30    19          11               0
    onions        44         44    27           0               0
    spinach       20         20    12           8               0
    cabbage        2          2     1           0               0

    16 of the 30 households came in.
    > quit
    You hang up your apron.

    THE YEAR'S REPORT, after 1 week
               Came in        Got    Bought a     Went   Gave up   Sold as a
    Good           for  Sold   it  substitute  without  the meal  substitute
    onions          27    27   27           0        0         0           0
    beef            20    20   20           0        0         0           0
    tomatoes        19    19   19           0        0         0           0
    spinach         12    12   12           0        0         0           0
    cheddar         11    11   11           0        0         0           0
    chicken         11    11   11           0        0         0           0
    rice            10    10   10           0        0         0           0
    pasta            9     9    9           0        0         0           0
    tortillas        7     7    7           0        0         0           0
    bread            4     4    4           0        0         0           0
    noodles          4     4    4           0        0         0           0
    butter           3     3    3           0        0         0           0
    feta             3     3    3           0        0         0           0
    tofu             3     3    3           0        0         0           0
    potatoes         1     1    1           0        0         0           0
    ketchup          1     0    0           0        1         0           0
    cabbage          1     1    1           0        0         0           0
    eggs             0     0    0           0        0         0           0
    margarine        0     0    0           0        0         0           0
    beans            0     0    0           0        0         0           0

    The register hid ketchup: people came in for 1, but you sold 0.

    Of 72 meals in the neighborhood, you supplied 37 just as planned, 1 was made
    with what you had, 0 were abandoned and 34 went to the supermarket.
    Of 251 items delivered, 145 were sold, 42 were thrown out and 64 are on the
    shelf.

    Your profit so far: $68.20, after $0.00 in wages.
    Had you changed nothing: $72.60.
    People have started writing their lists with your shelves in mind.
    """
  expect replay(transcript, seed: 8) == transcript
}

test "a spring that suits the whole neighborhood earns the best closing line" {
  transcript = """
    > shelf bread 9 tortillas 3 pasta 0 noodles 5 rice 2 potatoes 4 eggs 5 butter 5 margarine 0 cheddar 5 feta 5 beef 5 chicken 4 tofu 5 beans 3 tomatoes 10 ketchup 0 onions 11 spinach 13 cabbage 2
    bread: 9 inches, room for 18, 11 a week on order.
    tortillas: 3 inches, room for 9, none on order yet.
    pasta: no shelf, and none on order.
    noodles: 5 inches, room for 15, none on order yet.
    rice: 2 inches, room for 6, 6 a week on order.
    potatoes: 4 inches, room for 8, 4 a week on order.
    eggs: 5 inches, room for 10, 7 a week on order.
    butter: 5 inches, room for 20, 4 a week on order.
    margarine: no shelf, and none on order.
    cheddar: 5 inches, room for 20, 15 a week on order.
    feta: 5 inches, room for 20, none on order yet.
    beef: 5 inches, room for 10, 4 a week on order.
    chicken: 4 inches, room for 8, 8 a week on order.
    tofu: 5 inches, room for 15, none on order yet.
    beans: 3 inches, room for 12, 5 a week on order.
    tomatoes: 10 inches, room for 20, 6 a week on order.
    ketchup: no shelf, and none on order.
    onions: 11 inches, room for 44, 20 a week on order.
    spinach: 13 inches, room for 26, none on order yet.
    cabbage: 2 inches, room for 4, 4 a week on order.
    Free shelf: 0 of 96 inches.
    > keep bread 18 tortillas 9 noodles 15 rice 6 potatoes 8 eggs 10 butter 20 cheddar 20 feta 20 beef 10 chicken 8 tofu 15 beans 12 tomatoes 20 onions 44 spinach 26 cabbage 4
    bread: 9 inches, room for 18, kept at 18. The next van brings 18.
    tortillas: 3 inches, room for 9, kept at 9. The next van brings 9.
    noodles: 5 inches, room for 15, kept at 15. The next van brings 15.
    rice: 2 inches, room for 6, kept at 6. The next van brings 6.
    potatoes: 4 inches, room for 8, kept at 8. The next van brings 8.
    eggs: 5 inches, room for 10, kept at 10. The next van brings 10.
    butter: 5 inches, room for 20, kept at 20. The next van brings 20.
    cheddar: 5 inches, room for 20, kept at 20. The next van brings 20.
    feta: 5 inches, room for 20, kept at 20. The next van brings 20.
    beef: 5 inches, room for 10, kept at 10. The next van brings 10.
    chicken: 4 inches, room for 8, kept at 8. The next van brings 8.
    tofu: 5 inches, room for 15, kept at 15. The next van brings 15.
    beans: 3 inches, room for 12, kept at 12. The next van brings 12.
    tomatoes: 10 inches, room for 20, kept at 20. The next van brings 20.
    onions: 11 inches, room for 44, kept at 44. The next van brings 44.
    spinach: 13 inches, room for 26, kept at 26. The next van brings 26.
    cabbage: 2 inches, room for 4, kept at 4. The next van brings 4.
    Free shelf: 0 of 96 inches.
    > open 13
    THE REGISTER, weeks 1 to 13
      onions     476  $618.80        beans      114  $148.20
      spinach    291  $785.70        beef       113  $734.50
      butter     236  $849.60        eggs       109  $348.80
      tomatoes   230  $667.00        tortillas  100  $260.00
      bread      209  $543.40        chicken     88  $484.00
      cheddar    203  $730.80        potatoes    82  $180.40
      feta       191  $802.20        rice        72  $158.40
      noodles    184  $404.80        cabbage     46   $69.00
      tofu       173  $553.60
    Thrown out: 47 spinach, 30 tomatoes, 25 bread, 17 beef and 16 chicken.
    Takings $8,339.20, less goods $3,763.60, waste $220.30 and rent $1,170.00.
    Profit: $3,185.30

    Kept       Level  Delivered  Sold  Thrown out  Weeks sold out
    bread         18        234   209          25               4
    tortillas      9        100   100           0               6
    noodles       15        184   184           0               9
    rice           6         72    72           0              10
    potatoes       8         82    82           0               2
    eggs          10        113   109           0               5
    butter        20        236   236           0               6
    cheddar       20        204   203           0               0
    feta          20        196   191           0               1
    beef          10        130   113          17               7
    chicken        8        104    88          16               5
    tofu          15        173   173           0               3
    beans         12        116   114           0               1
    tomatoes      20        260   230          30               6
    onions        44        476   476           0               1
    spinach       26        338   291          47               2
    cabbage        4         46    46           0               9

    About 27 of the 30 households came in each week.
    > quit
    You hang up your apron.

    THE YEAR'S REPORT, after 13 weeks
               Came in        Got    Bought a     Went   Gave up   Sold as a
    Good           for  Sold   it  substitute  without  the meal  substitute
    onions         512   476  476           0        0        36           0
    spinach        320   291  291           0        2        27           0
    butter         262   236  236           0        0        26           0
    tomatoes       251   230  230           0        0        21           0
    bread          228   209  208           0        1        19           1
    cheddar        224   203  203           0        0        21           0
    feta           209   191  191           0        0        18           0
    noodles        197   184  174           5        0        18          10
    tofu           181   173  165           0        0        16           8
    beans          130   114  114           0        0        16           0
    eggs           121   109  109           0        0        12           0
    tortillas      120   100  100           9        1        10           0
    beef           117   113  113           0        1         3           0
    chicken        102    88   88           8        1         5           0
    potatoes        90    82   82           0        0         8           0
    rice            64    72   59           3        0         2          13
    cabbage         58    46   46           0       11         1           0
    pasta            7     0    0           7        0         0           0
    ketchup          3     0    0           0        3         0           0
    margarine        0     0    0           0        0         0           0

    The register flattered rice: you sold 72, but people came in for 64.
    The register hid tortillas: people came in for 120, but you sold 100.
    The meal most often abandoned was a stir-fry (14 times).

    Of 967 meals in the neighborhood, you supplied 737 just as planned, 51 were
    made with what you had, 69 were abandoned and 110 went to the supermarket.
    Of 3,064 items delivered, 2,917 were sold, 135 were thrown out and 12 are on
    the shelf.

    Your profit so far: $3,185.30, after $0.00 in wages.
    Had you changed nothing: $616.00.
    The supermarket has sent someone to take notes.
    """
  expect replay(transcript, seed: 9) == transcript
}
