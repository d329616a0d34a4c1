# Notes

## Open questions
- SPEC.md doesn't say what happens to a delivery that won't fit. There's no back room, so the whole
  order is delivered and paid for, and the oldest items are thrown out to make room.
- SPEC.md doesn't say what an hour's chat costs. It costs an hour's wage for someone to mind the
  till, and there are only so many spare hours in a week.
- SPEC.md says that the register shows only what sold. That's read as "nothing about what people
  wanted", so it also shows waste, costs and profit. Should those move to a page of their own?
- Should an order come back when its shelf does? `shelf eggs 0` and then `shelf eggs 7` leaves no
  eggs on order, and says so. The alternative is to cut orders only when the week starts.
- Should a long `open` mention a cooking show that came and went during it? It's mentioned only if
  it's on in the last of those weeks, so the year's report may be the first that you hear of it.

## Rules that must always hold
1. Every item delivered is on a shelf, sold or thrown out, and the counts agree exactly.
2. A household substitutes only when its first choice is unavailable, and only with something that
   it accepts.
3. Nobody buys ingredients for a meal they've just abandoned, and a meal is abandoned exactly when
   an essential ingredient can't be had.
4. I can't share out more shelf than I have, and no shelf holds more than fits on it.
5. The register shows only what sold. What I hear in a chat, and read in the year's report, is what
   really happened.
6. The same seed gives me the same neighborhood, with the same meals in mind, however I play.

## Other rules
- A new share of the shelf takes effect when the next week starts. Stock that no longer fits is
  thrown out then, and not before.
- An order can't be larger than its shelf holds. Shrinking a shelf cuts its order to fit at once,
  and giving the space back doesn't restore it.
- A command that's refused changes nothing, even if only one of its goods was at fault.
- The oldest item is sold first. The week of delivery counts as the first of its shelf life.
- A household shops for two or three meals a week, one at a time, and needs one item of each
  ingredient. It does without a missing extra. Whoever comes first gets the last item.
- A household grows likelier to come after a meal that went as planned, and less likely after one
  with two or more changes, or one that it abandoned. It slowly forgives while it stays away.
- Once a year, for eight weeks, a cooking show makes a rare dish a common one.
- There are two hours for chat each week. They go to those you've gone longest without hearing
  from, however early or late in the week they came. Chatting doesn't change what anyone buys.
- A customer who has gone off the shop says so only after staying away for more than half of the
  last eight weeks. A loyal one says so only after missing at most one week in eight.
- Profit is takings, less the cost of what was sold or thrown out, less $90 a week in rent. Wages
  for chats come off only in the year's report. You can't go bankrupt.
- "Came in for" counts every first choice of every meal that was shopped for here, even an
  abandoned one. Meals that went to the supermarket are only counted as a total.
- Quitting, or the end of the input, ends the game with no report.
