# Reviews

## 2027-01-06, of 01687f3

**No bug found.**

### What I tried, on the built program
- 1,500 random games of shares, orders, levels and chats, quit early or played to week 52. A
  separate model took each week's sales from the register, and agreed on the shelf, the refusals,
  the deliveries, the waste, the kept goods' table and the profit. Every good that a customer said
  was missing was out by that week's end.
- In those games, the report's counts and money added up, it named the right flattered and hidden
  goods, and "Had you changed nothing" matched an idle game. It was the same with long `open`s for
  single ones, and with shelves taken away just before `quit`.
- For 200 seeds, quitting just before and just after the show's first week, and two chats every
  week. Also 51 weeks with no shelf at all, and the 24 given cases, which match exactly.
- Negative, huge and malformed numbers and seeds, a good named twice, tabs, CR LF, control
  characters, bytes that aren't UTF-8, no last newline, unreadable input, a full output device, and
  the game piped into itself.
- A 32 MB line took 0.4 s and 450 MB. 9,000 commands in week 52 took 2 s.

### For the owner to decide
None of these is a bug, since an owner could want each.
1. **Ctrl-D loses the report without warning.** With `--seed 2`, `open 40` and then the end of the
   input ends the game with no report, and nothing is saved. The ticket asks for that, but it's the
   same loss that led to the ticket.
2. **An early quitter isn't told the show's dish.** With `--seed 2`, `open 29` and `quit` leaves
   that finding out, and `open 30` has it. The ticket asks for "the same four findings". This is
   the open question in NOTES.md.
3. **Before week 8, a customer's habit is judged on fewer than eight weeks.** With `--seed 112`,
   `open 5` and `chat`, Mr. Gallagher says "I mostly go to the supermarket now". NOTES.md says that
   takes more than half of the last eight weeks away, and he can't have missed more than four. It's
   true of the weeks so far, so it may be only the note's wording that's off.
4. **A count of one is worded as many.** With `--seed 1`, `open` and `quit` says "1 are on the
   shelf". The ticket asks for the same words as at the year's end.

### What's called proved
I made these slips in scratch copies, and `stet prove` still passed. None is in the program.
- `quit` never ends the game, and after week 7 it gives no report. README.md's "Quitting" read as if
  both were ruled out.
- Each visit is counted twice, and a week at the supermarket as one meal.
- The game starts on another seed's orders, and the year ends with no report unless you `open 52`.

README.md also said that putting shelf space back leaves the game as it was. That holds only with no
`open`, `order` or `keep` in between.
