# Notes

## Open questions
- SPEC.md doesn't say what happens to a delivery that won't fit. There's no back room, so the whole
  order is delivered and paid for, and the oldest items are thrown out to make room.
- SPEC.md doesn't say what an hour's chat costs. It costs an hour's wage for someone to mind the
  till, and there are only so many spare hours in a week.

## Rules that must always hold
1. Every item delivered is on a shelf, sold or thrown out, and the counts agree exactly.
2. A household substitutes only when its first choice is unavailable, and only with something that
   it accepts.
3. Nobody buys ingredients for a meal they've just abandoned, and a meal is abandoned exactly when
   an essential ingredient can't be had.
4. I can't share out more shelf than I have, and no shelf holds more than fits on it.
5. The register shows only what sold. What I hear in a chat, and read in the year's report, is what
   really happened.
6. The same seed gives me the same neighborhood, with the same meals in mind, however I play.
