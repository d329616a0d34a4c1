# The Corner Grocery

A shopkeeping game for the terminal, where customers quietly substitute for missing goods, so the
sales figures mislead you about what the neighborhood really wants.

Aunt Vera leaves you eight feet of shelf, twenty goods and a standing order. Thirty households come
in with meals in mind. They take margarine when there's no butter, and put back a whole stew when
there are no onions. The register shows only what sold. Those who keep making do drift off to the
supermarket, and tastes change with the seasons. After 52 weeks, or when you quit, a report sets
what sold beside what people came in for, and your profit beside what you'd have made by changing
nothing.

## Playing

    stet build
    tmp/main --seed 2

Leave out `--seed` for a random neighborhood. Type one command on each line. A good's name can be
shortened, as in `marg`.

| Command | What it does |
|-|-|
| `shelf` | Shows each good's price, shelf life, space, stock, next order and any level |
| `shelf cabbage 4 tofu 3` | Gives goods so many inches, out of 96 |
| `order tofu 6 pasta 0` | Orders so many a week, until you change it |
| `keep pasta 12 rice 8` | Has the van top goods up to so many each week, until you `order` them again |
| `open`, `open 4` | Opens the shop for a week, or several |
| `register`, `register 4` | Shows what sold all year, or in the last few weeks |
| `chat` | Spends an hour, and $8, hearing what four of last week's customers came in for |
| `notes`, `notes 4` | Adds up what you've heard all year, or about the last few weeks |
| `recipes` | Shows what goes into each meal |
| `help` | Lists the commands |
| `quit` | Ends the game, with the report for any weeks that you've opened. Nothing is saved |

A fixed order arrives whatever is left on the shelf, and may push out sound stock. For a kept good,
the van brings only what's missing from its level. After each `open`, a table shows how many of each
kept good were delivered, sold and thrown out, and in how many weeks a customer bought the last one.

Shrinking a shelf cuts its fixed order or its level to fit. Give the space back before you open, and
the figure comes back with it. Once you open, the cut is final.

The report names every meal that ties for most often abandoned. If you quit before the cooking show
has begun, it doesn't name the show's dish.

**Ctrl-D and Ctrl-C end the game with no report,** and nothing is saved. To see your report before
the year is over, type `quit`.

## What's proved

These hold for every seed and every way of playing. They're about what happens inside the game.
Reading a typed line as a command, working out the money, and the words and tables that are printed
are only tested, except as "Listening" says. Where a rule has another gap, it says so.

- **The counts agree.** For each good, the items delivered always equal those on the shelf, sold and
  thrown out. Each week's whole order is delivered, and nothing is sold from an empty shelf. That
  goods spoil on time, and that the oldest go first, is only tested.
- **Substitutes.** For a meal that it cooks, a household buys each first choice that's on the shelf
  at its turn. Otherwise it buys one of the recipe's substitutes that it accepts, if any is there.
  That it picks the best of those is only tested.
- **Abandoned meals.** A meal is abandoned exactly when an essential ingredient is missing, along
  with every substitute that the household accepts. Nothing is bought for it, and the shop's record
  names just those ingredients. Every sale belongs to a meal that was cooked.
- **The shop's record.** Each household that comes shops once for each meal that it had in mind,
  and the outcome is recorded under that week, household and meal. No other meal is recorded, and
  earlier weeks are never rewritten. Whether a household comes goes by its goodwill toward the shop
  as the week begins. How goodwill rises and falls, and the totals of visits and of meals that went
  to the supermarket, are only tested.
- **The neighborhood.** Nothing that you do changes it, or the meals that people have in mind each
  week. That it's made from your seed, and what it likes, is only tested.
- **The shelf.** No more than 96 inches are shared out, and no order or level is larger than its
  shelf holds. After a delivery and at a week's end, no good has more on the shelf than fits. A new
  share, order or level is applied to the goods that it names and no others, and an order or a level
  is refused only if it won't fit. How much fits on a share, and that shares which fit are accepted,
  is only tested.
- **Orders and levels that come back.** Shrinking a shelf cuts its fixed order or level to fit.
  Moving shelf space around and putting it all back leaves the game as it was, if there's no `open`,
  `order` or `keep` in between. Opening makes a cut final, and changes no share, fixed order or
  level. Only `order` and `keep` change whether a good is kept.
- **Kept goods.** Once the van has been, a kept good has at least its level on the shelf. If the van
  brought any, it has exactly its level, and none was pushed out. If not, only what no longer fits
  is cleared away. A week counts as sold out, once, exactly when there was some after the van and
  customers bought it all. Which weeks the table of kept goods adds up is only tested.
- **The cooking show.** An `open` has word of it exactly when it was on in one of the weeks just
  opened, and word that it's still on exactly when it was on in the last. Which weeks it's on, and
  that the report names its dish only once it has begun, are only tested.
- **Commands.** One that's refused changes nothing. Only `open` changes the shop, so a chat can't
  affect what anyone buys. `open` runs the weeks that you ask for, up to the year's end, and
  delivers your orders, working out a kept good's afresh each week. A long `open` leaves the shop
  exactly as single ones would.
- **Chat.** Each story holds all that the shop recorded of one household's visit last week, and
  nothing else. When you may chat, whom you hear from, and their remarks on where they usually shop
  are only tested.
- **The tally behind the notes and the report.** Each want is counted under what became of it, and
  each sale once, as a first choice or a substitute. Over the shop's whole record, those sales equal
  the items sold. That the right meals are tallied, and adding the counts up as "Came in for", are
  only tested.
- **Quitting.** `quit` changes nothing in the shop, your orders or your notes. A report is made from
  the shop as it stands, beside just as many weeks of Aunt Vera's plan. So a share, an order or a
  level that you've typed since you last opened makes no difference to it. The step that quits draws
  up a report exactly when the shop has opened for at least a week. That `quit` takes that step and
  ends the game, that week 52 ends with a report, and that you start on that same plan of Aunt
  Vera's are only tested.
- **Listening.** The report ends with "you listen." only if you've paid wages. You start having paid
  none, and only an accepted chat adds any. Which closing line you earn is otherwise only tested.
- **The most abandoned meals.** If any meal was abandoned, at least one is picked as the most often
  abandoned, and otherwise none is. Each that's picked was abandoned exactly as often as the count
  says, and every other meal less often. That they're picked from the shop's whole record, and each
  named once in the order of `recipes`, is only tested.

## What's only tested

- A slow model of the shop runs its own weeks, and has to agree on every outcome, every count and
  each household's goodwill. That covers spoiling, the choice among substitutes, and forgiveness.
- A slow model of the shelf, the orders and the levels has to agree with what `shelf` shows after
  each command, and with what the van delivers.
- The table of kept goods after a long `open` has to add up the tables of single ones. Exact
  examples keep each figure under its own heading.
- Every sentence that a customer says is checked against the shop's record, and chats reach early
  and late customers alike.
- The figures in the register, the notes and the report are worked out again from the shop's record.
  Exact examples keep each under its own heading, and cover the money and the report's findings.
- "Had you changed nothing" is compared with a second game in which nothing is changed. If you
  change nothing and never chat, the two profits have to be equal, in whichever week you quit.
- A quitter's report has to agree with `register` on sales and profit, apart from the wages, and
  names the show's dish only if an `open` has spoken of the show.
- The closing line has to match the share of meals that went as planned, and whether a chat was paid
  for. Each word that follows a count in the report has to agree with it, as in "1 was sold".
- Listening earns more than following the register.
- Whatever is typed, the game goes on to its report or is quit.

## What's checked at run time

Indexes, overflow, and that no week is opened after the year has ended. A failure there would stop
the game. The proofs are about calls that return, so they don't rule one out.
