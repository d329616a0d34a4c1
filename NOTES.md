# Notes

## Open questions
- Should a good's name be singular after a count of one, outside the report? The register says
  "Thrown out: 1 tomatoes", and the warning about the van can too. The ticket's "A count of one is
  never worded as many" could cover that, but the ticket is about the report, and one of its own
  cases has "1 tomatoes". For now, a good always goes by the name that you type.

## Rules that must always hold
1. Every item delivered is on a shelf, sold or thrown out, and the counts agree exactly.
2. A household substitutes only when its first choice is unavailable, and only with something that
   it accepts.
3. Nobody buys ingredients for a meal they've just abandoned, and a meal is abandoned exactly when
   an essential ingredient can't be had.
4. I can't share out more shelf than I have, and no shelf holds more than fits on it.
5. The register shows what sold, and may show waste, costs and profit. It never shows what people
   wanted. What I hear in a chat, and read in the year's report, is what really happened. That
   goes for the report that I get by quitting, too.
6. The same seed gives me the same neighborhood, with the same meals in mind, however I play.
7. If I move shelf space around and put it all back before I open, with no `order` or `keep` in
   between, the game goes on exactly as if I hadn't touched it.
8. The next van brings exactly the order that `shelf` shows, and that's never more than the shelf
   holds. Opening changes no share, fixed order or level that `shelf` shows.
9. However I split the year among my `open` commands, I hear of the show from each one that covers
   a week of it, and from no other.
10. Once the van has been, a kept good has at least its level on the shelf. The van never takes it
    above its level, so its delivery never pushes out stock.
11. `open 4` leaves the shop exactly as four single `open`s would.
12. The report's sales and profit agree with what `register` shows just before I quit, apart from
    the wages.
13. If I've changed nothing and never chatted, the report's two profits are equal, whenever I quit.
14. A game that's played to the end of week 52 prints exactly what it would if `quit` gave no
    report.
15. The report says that I listen only if I've paid for a chat.
16. The meals that the report names as most often abandoned are exactly those that were, with the
    right count.
17. In the report, a count of one is never worded as many, nor any other count, even 0, as one.

## Other rules
- A new share of the shelf takes effect when the next week starts. Stock that no longer fits is
  thrown out then, and not before.
- Each good is either kept at a level or on a fixed order, and the last accepted `keep` or `order`
  that names it decides which. It stays kept even with no shelf. Every game starts on Aunt Vera's
  fixed orders, and "Had you changed nothing" uses them.
- Each good has a chosen figure: the one last accepted by `order` or `keep` since the shop last
  opened. Failing that, it's the figure of the last week opened, or Aunt Vera's before week 1.
- A good's figure, which is its fixed order or its level, is its chosen figure or what its shelf now
  holds, whichever is less. So space that's given back brings the figure back with it, until opening
  makes the cut final.
- An `order` or a `keep` that doesn't fit its shelf is refused, in the same words. One that's
  accepted replaces the chosen figure, even if it's 0, or the same as the cut figure. Alone, either
  shows the shelf.
- Each week, a kept good's order is its level less what's on its shelf after last week's spoiling,
  or 0 if that's less. Stock above the level stays to be sold, unless it no longer fits.
- In `shelf`, Order is what the next van brings. While any good is kept, a last column has the
  levels. A kept good is confirmed with its level and its next order, unless it has no shelf.
- While any good is kept, `open` prints a table of the kept goods between the profit and the
  households. It's in the shelf's order, covers only the weeks just opened, and has no commas in its
  figures. `register` doesn't print it.
- A week counts as sold out if a customer bought the last one on the shelf. Spoiling doesn't count,
  nor does a shelf that was empty all week.
- The whole order is delivered and paid for, and the oldest stock is thrown out to make room.
- A command that's refused changes nothing, even if only one of its goods was at fault.
- The oldest item is sold first. The week of delivery counts as the first of its shelf life.
- A household shops for two or three meals a week, one at a time, and needs one item of each
  ingredient. It does without a missing extra. Whoever comes first gets the last item.
- A household grows likelier to come after a meal that went as planned, and less likely after one
  with two or more changes, or one that it abandoned. It slowly forgives while it stays away.
- Once a year, for eight weeks, a cooking show makes a rare dish a common one. An `open` says that
  everyone is talking about it if it was on in the last week opened, and that they were for a while
  if it was on only in earlier ones. That comes before the year's report, which alone names the dish.
- A chat costs $8, and there are two a week. They go to those you've gone longest without hearing
  from, however early or late in the week they came. Chatting doesn't change what anyone buys.
- A customer who has gone off the shop says so only after staying away for more than half of the
  last eight weeks. A loyal one says so only after missing at most one week in eight. Before week 8,
  both are judged on the weeks opened so far, so three weeks away out of five is enough for the
  first, and the second takes a visit in every week.
- Profit is takings, less the cost of what was sold or thrown out, less $90 a week in rent. Wages
  for chats come off only in the report. You can't go bankrupt.
- "Came in for" counts every first choice of every meal that was shopped for here, even an
  abandoned one. Meals that went to the supermarket are only counted as a total.
- Once the shop has opened for a week, `quit` prints its line, a blank line and the year's report for
  the weeks opened. Quitting sooner, or the end of the input, ends the game with no report.
- That report's heading ends ", after 40 weeks" or ", after 1 week", and it has "Your profit so far".
  Rent and "Had you changed nothing" are for the weeks opened, and every chat's wages come off. A
  share, an order or a level that was typed since the shop last opened makes no difference to it.
- The good that the register hid is the one with the most wants for each sale, among those wanted
  more than they sold. One sale is first added for each week opened.
- Meals that tie for most abandoned are all named, in the order of `recipes`, in a wrapped sentence
  that ends "(3 times each)" or "(1 time each)". The findings on the flattered and the hidden good
  name one good each, even in a tie.
- The report leaves out a finding that has nothing to tell. It names the cooking show's dish only if
  the show was on in one of the weeks opened.
- The closing line goes by the share of the neighborhood's meals that went as planned, and changes
  at 15, 30, 45 and 60 percent. The middle line says that you listen if you've paid for a chat, even
  since the shop last opened, and otherwise that you're well stocked. A refused chat doesn't count.
- A typed line may be of any length.
