# The Corner Grocery

A shopkeeping game for the terminal, where customers quietly substitute for missing goods, so the
sales figures mislead you about what the neighborhood really wants.

You inherit eight feet of shelf, twenty goods and a standing order. Thirty households come in with
meals in mind. They take margarine when there's no butter, and put back a whole stew when there are
no onions. The register shows only what sold. Those who keep making do drift off to the
supermarket, and tastes change with the seasons. After 52 weeks, or when you quit, a report sets
what sold beside what people came in for, and your profit beside what you'd have made by changing
nothing.

## Playing

    stet build
    tmp/main --seed 2

Leave out `--seed` for a random neighborhood. Type one command on each line. A good's name can be
shortened, as in `marg`.

| Command | What it does |
|-|-|
| `shelf` | Shows each good's price, shelf life, space, stock, next order and any level |
| `shelf cabbage 4 tofu 3` | Gives goods so many inches, out of 96 |
| `order tofu 6 pasta 0` | Orders so many a week, until you change it |
| `keep pasta 12 rice 8` | Has the van top goods up to so many each week, until you `order` them again |
| `open`, `open 4` | Opens the shop for a week, or several |
| `register`, `register 4` | Shows what sold all year, or in the last few weeks |
| `chat` | Spends an hour, and $8, hearing what four of last week's customers came in for |
| `notes`, `notes 4` | Adds up what you've heard all year, or about the last few weeks |
| `recipes` | Shows what goes into each meal |
| `help` | Lists the commands |
| `quit` | Ends the game, with the report for any weeks that you've opened. Nothing is saved |

A fixed order arrives whatever is left on the shelf, and may push out sound stock. For a kept good,
the van brings only what's missing from its level. After each `open`, a table shows how many of each
kept good were delivered, sold and thrown out, and in how many weeks a customer bought the last one.

Shrinking a shelf cuts its fixed order or its level to fit. Give the space back before you open, and
the figure comes back with it. Once you open, the cut is final.

If you quit before the cooking show has begun, the report doesn't name its dish.

## What's proved

These hold for every seed and every way of playing. Each says where its proof stops.

- **The counts agree.** For each good, the items delivered always equal those on the shelf, sold and
  thrown out. Each week's whole order is delivered, and nothing is sold from an empty shelf, since
  no two ingredients of a meal can call for the same good. That goods spoil on time, and that the
  oldest go first, is only tested.
- **Substitutes.** In every meal that the shop records as cooked, the household bought each first
  choice that was on the shelf at its turn. Otherwise it bought one of the recipe's substitutes that
  it doesn't refuse, if any was there. That it's the best of those is only tested.
- **Abandoned meals.** A meal is abandoned exactly when an essential ingredient is missing, along
  with all of its substitutes that the household accepts, and then the stock doesn't change. The
  record names just those ingredients. Every sale belongs to a meal that was cooked.
- **The week's record.** Each household that comes shops once for each meal that it had in mind,
  and the outcome is recorded under that week, household and meal. Nothing else is recorded, and
  earlier weeks are never rewritten. Who comes is settled by the goodwill that the week began with.
  How goodwill rises and falls is only tested.
- **The neighborhood.** No week changes it, and the meals in mind depend only on it and the week's
  number. That it's made from your seed, and what it likes, is only tested.
- **The shelf.** No more than 96 inches are shared out, and no order or level is larger than its
  shelf holds. After a delivery and at a week's end, no good has more on the shelf than fits. A new
  share, order or level is applied to the goods that it names and no others, and an order or a level
  is refused only if it won't fit. How much fits on a share, and that shares which fit are accepted,
  is only tested.
- **Figures that come back.** A good's fixed order or level is its chosen figure or what its shelf
  holds, whichever is less. Only `order`, `keep` and `open` change a chosen figure, and only the
  first two change whether a good is kept. So moving shelf space around and putting it all back
  leaves the game as it was. Opening changes no share, fixed order or level, and makes each figure
  the chosen one. That `shelf` and the confirmations print those figures, and the order that the
  next van brings, is only tested.
- **Kept goods.** Once the van has been, a kept good has at least its level on the shelf. If any of
  it came, it has exactly its level, and none was pushed out. Otherwise it loses only what no longer
  fits. A week counts as sold out, once, exactly when there was some after the van and customers
  bought it all. The table that `open` prints, and which weeks it adds up, are only tested.
- **The cooking show.** An `open` has word of it exactly when it was on in one of the weeks opened,
  and has it as still on exactly when it was on in the last. Which weeks it's on, and printing the
  right line in the right place, are only tested.
- **Commands.** One that's refused changes nothing. Only `open` changes the shop, so a chat can't
  affect what anyone buys. It runs the weeks that you ask for, up to the year's end, and delivers
  your orders to your shares of the shelf, working out a kept good's afresh each week. A long `open`
  leaves the shop exactly as single ones would. Reading a typed line as a command is only tested.
- **Chat.** Each story holds all that the shop recorded of one household's visit last week, and
  nothing else. When you may chat, what it costs, choosing the households, and putting their names
  and stories in words are only tested.
- **The tally behind the notes and the report.** Of the meals that it's given, it counts each want
  under what became of it, and each sale once, as a first choice or a substitute. Over the whole
  record, its sales equal the stock's. Which meals it's given, adding its counts up as "Came in
  for", and the printed tables are only tested.
- **Quitting.** It changes nothing but that the game is over, and a report is drawn up exactly when
  the shop has opened for a week. That's made from the shop as it stands, the wages so far, and the
  profit of just as many weeks of Aunt Vera's plan, so a share, an order or a level that you've typed
  since opening makes no difference. There's a finding about the show's dish exactly when the show
  was on in one of the weeks that it's asked about. That those are the weeks opened, working out the
  wages and profits, and all that's printed are only tested.

## What's only tested

- A slow model of the shop runs its own weeks, and has to agree on every outcome, every count and
  each household's goodwill. That covers spoiling, the choice among substitutes, and forgiveness.
- A slow model of the shelf, the orders and the levels has to agree with what `shelf` shows after
  each command, and with what the van delivers.
- The table of kept goods after a long `open` has to add up the tables of single ones. Exact
  examples keep each figure under its own heading.
- Every sentence that a customer says is checked against the shop's record, and chats reach early
  and late customers alike.
- The figures in the register, the notes and the report are worked out again from the shop's record.
  Exact examples keep each under its own heading, and cover the money and the report's findings.
- "Had you changed nothing" is compared with a second game in which nothing is changed. If you
  change nothing and never chat, the two profits have to be equal, in whichever week you quit.
- A quitter's report has to agree with `register` on sales and profit, apart from the wages, and
  names the show's dish only if an `open` has spoken of the show.
- Listening earns more than following the register.
- Whatever is typed, the game goes on to its report or is quit.

## What's checked at run time

Indexes, overflow, and that no week is opened after the year has ended. A failure there would stop
the game. The proofs are about calls that return, so they don't rule one out.
