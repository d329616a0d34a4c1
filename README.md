# The Corner Grocery

A shopkeeping game for the terminal, where customers quietly substitute for missing goods, so the
sales figures mislead you about what the neighborhood really wants.

You inherit eight feet of shelf, twenty goods and a standing order. Thirty households come in with
meals in mind. They take margarine when there's no butter, and put back a whole stew when there are
no onions. The register shows only what sold. Those who keep making do drift off to the
supermarket, and tastes change with the seasons. After 52 weeks, a report sets what sold beside
what people came in for, and your profit beside what you'd have made by changing nothing.

## Playing

    stet build
    tmp/main --seed 2

Leave out `--seed` for a random neighborhood. Type one command on each line. A good's name can be
shortened, as in `marg`.

| Command | What it does |
|-|-|
| `shelf` | Shows each good's price, shelf life, space, stock and order |
| `shelf cabbage 4 tofu 3` | Gives goods so many inches, out of 96 |
| `order tofu 6 pasta 0` | Orders so many a week, until you change it |
| `open`, `open 4` | Opens the shop for a week, or several |
| `register`, `register 4` | Shows what sold all year, or in the last few weeks |
| `chat` | Spends an hour, and $8, hearing what four of last week's customers came in for |
| `notes`, `notes 4` | Adds up what you've heard all year, or about the last few weeks |
| `recipes` | Shows what goes into each meal |
| `help`, `quit` | Lists the commands, or ends the game. Nothing is saved |

## What's proved

- For each good, the items delivered always equal those on the shelf, sold and thrown out.
- A household buys its first choice whenever it's on the shelf. Otherwise it buys a listed
  substitute if one is there, and the list never has a good that the household refuses.
- A meal is abandoned exactly when an essential ingredient and its substitutes are all missing, and
  then the stock doesn't change. Every sale belongs to a meal that was cooked.
- No more than 96 inches are shared out, and after a delivery and at a week's end no good has more
  on the shelf than fits.
- The tally behind the report counts each sale once, as a first choice or a substitute.

## What's only tested

- That a week hands each household its own recipes, spoils goods on time and sells the oldest first.
  These are compared with a slow model of the shop.
- The rest of the report's figures, the money, what's said in a chat, and all that's printed.
- That a seed gives the same meals however you play, and that listening earns more than following
  the register.

That nothing is sold from an empty shelf is checked on every sale.
