# Notes

## Rules that must always hold
1. Every item delivered is on a shelf, sold or thrown out, and the counts agree exactly.
2. A household substitutes only when its first choice is unavailable, and only with something that
   it accepts.
3. Nobody buys ingredients for a meal they've just abandoned, and a meal is abandoned exactly when
   an essential ingredient can't be had.
4. I can't share out more shelf than I have, and no shelf holds more than fits on it.
5. The register shows what sold, and may show waste, costs and profit. It never shows what people
   wanted.
6. What I hear in a chat, and read in any report, is what really happened. So the report says that I
   listen only if I've paid for a chat, and the meals that it names as most often abandoned are
   exactly those that were, with the right count.
7. The same seed gives me the same neighborhood, with the same meals in mind, however I play.
8. If I move shelf space around and put it all back before I open, with no `order` or `keep` in
   between, the game goes on exactly as if I hadn't touched it.
9. The next van brings exactly the order that `shelf` shows, and that's never more than the shelf
   holds. Opening changes no share, fixed order or level that `shelf` shows.
10. Once the van has been, a kept good has at least its level on the shelf. The van never takes it
    above its level, so its delivery never pushes out stock.
11. However I split the year among my `open` commands, the shop ends up exactly the same. I hear of
    the cooking show from each `open` that covers a week of it, and from no other.
12. Whenever I quit, the report's sales and profit agree with what `register` showed just before,
    apart from the wages. If I've changed nothing and never chatted, its two profits are equal.
13. In the report, a count of one is never worded as many, nor any other count, even 0, as one.

## Other rules

### Commands
- A typed line may be of any length.
- A command that's refused changes nothing, even if only one of its goods was at fault.
- A good always goes by the name that you type, even after a count of one, as in "1 tomatoes".

### The shelf and the van
- A good's figure is its fixed order or its level, and the last accepted `order` or `keep` that
  names the good decides which. It stays kept even with no shelf. Either command is refused, in the
  same words, if its figure doesn't fit. Alone, either shows the shelf.
- A figure is as much of the chosen figure as the good's shelf now holds. The chosen figure starts
  as Aunt Vera's. An accepted `order` or `keep` replaces it, even with 0 or with the figure that it
  was cut to, and opening replaces it with the figure that the shop opened on.
- A new share of the shelf takes effect when the next week starts, and not before. The whole order
  is then delivered and paid for, and the oldest stock is thrown out until the rest fits.
- A kept good's order is its level less what's left after last week's spoiling, and never below 0.
  Stock above the level stays to be sold, unless it no longer fits.
- The oldest item is sold first. The week of delivery counts as the first of its shelf life.
- While any good is kept, `shelf` has the levels in a last column. A kept good is confirmed with its
  level and its next order, unless it has no shelf.
- The table of kept goods comes between the profit and the households. It's in the shelf's order,
  covers only the weeks just opened, and has no commas in its figures. Neither spoiling nor a shelf
  that was empty all week counts as selling out.

### Customers and chats
- A household shops for two or three meals a week, one at a time, and needs one item of each
  ingredient. It does without a missing extra. Whoever comes first gets the last item.
- A household grows likelier to come after a meal that went as planned, and less likely after one
  with two or more changes, or one that it abandoned. It slowly forgives while it stays away.
- Once a year, for eight weeks, a cooking show makes a rare dish a common one. An `open` says that
  everyone is talking about it if it was on in the last week opened, and that they were for a while
  if it was on only in earlier ones. That comes before the report, which alone names the dish.
- There are two chats a week. They go to those you've gone longest without hearing from, however
  early or late in the week they came.
- A customer who has gone off the shop says so only after staying away for more than half of the
  last eight weeks. A loyal one says so only after missing at most one week in eight. Before week 8,
  both are judged on the weeks opened so far, so three weeks away out of five is enough for the
  first, and the second takes a visit in every week.

### Money and the report
- Profit is takings, less the cost of what was sold or thrown out, less $90 a week in rent. Wages
  for chats come off only in the report. You can't go bankrupt.
- "Came in for" counts every first choice of every meal that was shopped for here, even an
  abandoned one. Meals that went to the supermarket are only counted as a total.
- A quitter's report follows `quit`'s own line and a blank one. Its heading ends ", after 40 weeks"
  or ", after 1 week", and it has "Your profit so far". Rent and "Had you changed nothing" are for
  the weeks opened, and every chat's wages come off.
- The good that the register hid is the one with the most wants for each sale, among those wanted
  more than they sold. One sale is first added for each week opened.
- Meals that tie for most abandoned share a wrapped sentence that ends "(3 times each)" or "(1 time
  each)". The findings on the flattered and the hidden good name one good each, even in a tie. A
  finding that has nothing to tell is left out.
- The closing line goes by the share of the neighborhood's meals that went as planned, and changes
  at 15, 30, 45 and 60 percent. The middle line says that you listen if you've paid for a chat, even
  since the shop last opened, and otherwise that you're well stocked. A refused chat doesn't count.
