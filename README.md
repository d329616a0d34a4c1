# The Corner Grocery

This is a shopkeeping game for the terminal, about how sales figures can mislead you. Your aim is to
find out what the neighborhood really wants, and to make a profit by stocking it.

Aunt Vera leaves you eight feet of shelf, a choice of twenty goods and her standing order. Thirty
households come in with meals in mind. They take margarine when there's no butter, and put back a
whole stew when there are no onions. Nobody complains, and the register shows only what sold, so you
have to chat to learn more. Those who keep making do drift off to the supermarket. Tastes change
with the seasons, and for a while with a cooking show.

After 52 weeks, or when you quit, a report sets what sold beside what people came in for. It also
sets your profit beside what you'd have made by changing nothing.

## A short game

Build the game, and start it. The same seed always gives the same neighborhood, and without `--seed`
you get a random one.

    stet build
    tmp/main --seed 2

Type what follows each `>` below. The welcome and the prompts are left out here. First, open for a
week on Aunt Vera's orders.

```text
> open
THE REGISTER, week 1
  onions     23  $29.90        beans       7   $9.10
  ketchup    11  $20.90        chicken     6  $33.00
  cheddar     9  $32.40        tomatoes    6  $17.40
  cabbage     9  $13.50        potatoes    4   $8.80
  pasta       8  $12.00        eggs        4  $12.80
  rice        8  $17.60        butter      4  $14.40
  beef        8  $52.00        margarine   3   $4.80
  bread       7  $18.20
Thrown out: 2 chicken.
Takings $296.80, less goods $141.60, waste $5.60 and rent $90.00.
Profit: $59.60

20 of the 30 households came in.
```

It seems that people want more ketchup than tomatoes. Go and ask them.

```text
> chat
You pay $8.00 to have the till minded, and step outside.
Mr. Bianchi: "You had everything for grilled cheese and spaghetti."
Dr. Chaudhry: "I made spaghetti, but with ketchup instead of tomatoes. I
    gave up on a stew: you had no beef."
Ms. Delgado: "You had everything for a stew. I made a Greek salad, but
    with cheddar instead of feta and cabbage instead of spinach."
Mrs. Fontaine: "I made a stew, but with chicken instead of beef and no
    cabbage. I made spaghetti, but with ketchup instead of tomatoes and beans
    instead of beef."
```

Two of them bought ketchup only because the tomatoes had run out. The shelf is all shared out, so
take some space from the cabbage. Then change your orders, and open for four more weeks.

```text
> shelf cabbage 5 tomatoes 10
cabbage: 5 inches, room for 10, 9 a week on order.
tomatoes: 10 inches, room for 20, 6 a week on order.
Free shelf: 0 of 96 inches.
> order tomatoes 20 ketchup 0
tomatoes: 10 inches, room for 20, 20 a week on order.
ketchup: 10 inches, room for 30, none on order yet.
Free shelf: 0 of 96 inches.
> open 4
THE REGISTER, weeks 2 to 5
  onions     97  $126.10        beef       32  $208.00
  tomatoes   77  $223.30        chicken    31  $170.50
  pasta      47   $70.50        bread      25   $65.00
  beans      36   $46.80        butter     16   $57.60
  cabbage    36   $54.00        eggs       15   $48.00
  cheddar    35  $126.00        potatoes   13   $28.60
  rice       32   $70.40        margarine   7   $11.20
Thrown out: 3 bread, 3 tomatoes and 1 chicken.
Takings $1,306.00, less goods $609.50, waste $10.00 and rent $360.00.
Profit: $326.50

About 19 of the 30 households came in each week.
```

Tomatoes now sell three times as fast. Quit, and the report shows what else you missed.

```text
> quit
You hang up your apron.

THE YEAR'S REPORT, after 5 weeks
           Came in        Got    Bought a     Went   Gave up   Sold as a
Good           for  Sold   it  substitute  without  the meal  substitute
onions         178   120  120           0        9        49           0
tomatoes       117    83   83          11        1        22           0
beef           107    40   40          27        2        38           0
spinach         69     0    0          33       17        19           0
pasta           63    55   52           0        0        11           3
rice            49    40   25           0        0        24          15
feta            45     0    0          23        9        13           0
butter          40    20   20          10        0        10           0
chicken         39    37   29           0        0        10           8
cheddar         36    44   21           0        0        15          23
bread           33    32   23           0        0        10           9
tortillas       30     0    0          23        0         7           0
beans           25    43   24           0        0         1          19
eggs            24    19   19           0        0         5           0
potatoes        23    17   17           0        0         6           0
tofu            22     0    0           0        0        22           0
cabbage         19    45   12           0        2         5          33
noodles          5     0    0           4        0         1           0
ketchup          1    11    0           0        1         0          11
margarine        0    10    0           0        0         0          10

The register flattered cabbage: you sold 45, but people came in for 19.
The register hid spinach: people came in for 69, but you sold 0.
The meal most often abandoned was mapo tofu (22 times).

Of 372 meals in the neighborhood, you supplied 47 just as planned, 122 were
made with what you had, 69 were abandoned and 134 went to the supermarket.
Of 642 items delivered, 616 were sold, 9 were thrown out and 17 are on the
shelf.

Your profit so far: $378.10, after $8.00 in wages.
Had you changed nothing: $327.30.
People are surprised to hear that the shop is still open.
```

## How to play

Type one command on each line. You can shorten a good's name, as in `marg`.

| Command | What it does |
|-|-|
| `shelf` | Shows each good's price, shelf life, space, stock, next order and any level |
| `shelf cabbage 4 tofu 3` | Gives goods so many inches, out of 96 |
| `order tofu 6 pasta 0` | Orders so many a week, until you change it |
| `keep pasta 12 rice 8` | Has the van top goods up to so many each week, until you `order` them again |
| `open`, `open 4` | Opens the shop for a week, or several |
| `register`, `register 4` | Shows what sold all year, or in the last few weeks |
| `chat` | Spends an hour, and $8, hearing what four of last week's customers came in for |
| `notes`, `notes 4` | Adds up what you've heard all year, or about the last few weeks |
| `recipes` | Shows what goes into each meal |
| `help` | Lists the commands |
| `quit` | Ends the game, with the report for any weeks that you've opened. Nothing is saved |

The van comes as each week starts. A fixed order, which you set with `order`, arrives whatever is
left on the shelf, and may push out sound stock. For a kept good, the van brings only what's missing
from the level that you set with `keep`. After each `open`, a table shows how many of each kept good
were delivered, sold and thrown out, and in how many weeks a customer bought the last one.

Shrinking a shelf cuts its fixed order or its level to fit. Give the space back before you open, and
the figure comes back with it. Once you open, the cut is final.

The report names every meal that ties for most often abandoned. If you quit before the cooking show
has begun, it doesn't name the show's dish.

**Ctrl-D and Ctrl-C end the game with no report,** and nothing is saved. To see your report before
the year is over, type `quit`.

## What's proved

The compiler proves these rules for every seed and every way of playing. All but the last are about
what happens inside the game, once a line has been read and before the reply is worded.

**The stock**
- For each good, the items delivered always equal those on the shelf, sold and thrown out.
- Each week's whole order is delivered, and nothing is sold from an empty shelf.
- After a delivery and at a week's end, no good has more on the shelf than fits.
- Once the van has been, a kept good has at least its level. If the van brought any, it has exactly
  its level, and none was pushed out. Otherwise, only what no longer fits is cleared away.
- A week counts as sold out, once, exactly when there was some after the van and it all sold.

**The shelf and the orders**
- No more than 96 inches are shared out, and no order or level is larger than its shelf holds.
- An accepted share, order or level is applied to the goods that it names, and to no others. An
  order or a level is refused exactly when it won't fit.
- Shrinking a shelf cuts its fixed order or level to fit. Opening makes that cut final, and changes
  no share, fixed order or level.
- Moving shelf space around and putting it all back leaves your orders and levels as they were, if
  there's no `open`, `order` or `keep` in between.
- Only `order` and `keep` change whether a good is kept.

**The customers**
- Nothing that you do changes the neighborhood, or the meals that people have in mind.
- Whether a household comes goes by its goodwill toward the shop as the week begins.
- A household that comes shops once for each meal that it had in mind, and the shop records how each
  went. No other meal is recorded, and the record is never rewritten.
- For a meal that it cooks, a household buys each first choice that's on the shelf at its turn.
  Otherwise it buys one of the recipe's substitutes that it accepts, if any is there.
- A meal is abandoned exactly when an essential ingredient is missing, along with every substitute
  that the household accepts. The record names just those ingredients.
- Nothing is bought for an abandoned meal, and every sale belongs to a meal that was cooked.

**The commands**
- A refused command changes nothing. Only `open` changes the shop, so a chat can't affect a sale.
- `open` runs the weeks that you ask for, up to the year's end, and works out a kept good's order
  afresh for each. A long `open` leaves the shop exactly as single ones would.
- An `open` picks up word of the cooking show exactly when it was on in a week just opened, and word
  that it's still on exactly when it was on in the last.
- Each story in a chat is made from all that was recorded of one visit last week, and no other meal.
- `quit` changes nothing in the shop, your orders or your notes. The step that quits draws up a
  report exactly when the shop has opened for at least a week.

**The notes and the report**
- When meals are tallied, each want is counted under what became of it, and each sale is counted
  once. Over the shop's whole record, those sales equal the items sold.
- A report is made from the shop as it stands, beside just as many weeks of Aunt Vera's plan. A
  share, an order or a level that you've typed since you last opened makes no difference to it.
- If any meal was abandoned, at least one is picked as the most often abandoned, and otherwise none
  is. Each that's picked was abandoned exactly as often as the count says, and all others less
  often.
- The report ends with "you listen." only if you've paid wages. You start having paid none, and only
  an accepted chat adds any.

The proofs don't rule out a crash. Indexes, overflow, and that no week is opened after the year has
ended are checked as the game runs, and a failure there would stop it.

## What's only tested

Nothing else is proved. The rest is tried on chosen examples and on randomly drawn games.

- **Reading and printing.** Whole games, written out word for word, check how a typed line is read
  and how the replies and tables are printed. Whatever is typed, the game has to go on until `quit`
  ends it, or until week 52 ends it with a report.
- **The neighborhood.** Tests check that it's made from your seed, what its households like, and in
  which weeks the cooking show is on.
- **Spoiling, choosing and goodwill.** A slow model of the shop has to agree that goods spoil on
  time, that the oldest go first and that the best substitute is picked. It also has to agree on how
  goodwill rises and falls, and on the totals of visits and of meals that went to the supermarket.
- **What fits on the shelf.** A slow model of the shelf has to agree on how much a share holds,
  which shares are accepted, what `shelf` shows and that the van brings just that.
- **The table of kept goods.** After a long `open`, it has to add up the tables of single ones.
- **Chats.** Tests check when you may chat and whom you hear from. Every sentence that a customer
  says, including where they usually shop, is checked against the shop's record.
- **The figures and the money.** The figures in the register, the notes and the report, including
  "Came in for", are worked out again from the shop's record. Exact examples cover the money.
- **The two profits.** A quitter's report has to agree with `register`, apart from the wages. "Had
  you changed nothing" has to match a second game in which nothing is changed, which also checks
  that you start on Aunt Vera's plan.
- **The report's sentences.** Tests check which goods were flattered and hidden, that the most
  abandoned meals come from the whole record and are each named once and in order, and that the
  show's dish is named only once it has begun. They also check which closing line you earn, and that
  each word agrees with its count, as in "1 was sold".
- **The point of the game.** A player who listens has to earn more than one who follows the
  register.

## Working on the code

`stet test` runs the tests, and `stet prove` checks the proofs. All of the code is in src/. Start
with game.stet, which obeys each command, and shop.stet, which runs a week. The replies are worded
in the files whose names end in `_view`, and in register, chat, report and findings.

A test goes beside the module whose rule it checks, even if it plays a whole game, so a test of
chat.stet belongs in chat.tests. Four files of tests have no module of their own.

- transcripts.tests has games written out word for word, and replays the short game above.
- shelf_model.tests has the slow model of the shelf. The shop's own slow model is in shop.tests.
- balance.tests sets a player who listens against one who follows the register.
- helpers.tests has the helpers that several files share.

Slow models, spec functions and answers that a test works out for itself repeat the rules on
purpose. Don't merge them with the code that they check, or one slip would change both.
