# Reviews

## 2027-01-06, of 01687f3

**No bug found.**

### What I tried, on the built program
- 1,500 random games of shares, orders, levels and chats, quit early or played to week 52. A
  separate model took each week's sales from the register, and agreed on the shelf, the refusals,
  the deliveries, the waste, the kept goods' table and the profit. Every good that a customer said
  was missing was out by that week's end.
- In those games, the report's counts and money added up, it named the right flattered and hidden
  goods, and "Had you changed nothing" matched an idle game. It was the same with long `open`s for
  single ones, and with shelves taken away just before `quit`.
- For 200 seeds, quitting just before and just after the show's first week, and two chats every
  week. Also 51 weeks with no shelf at all, and the 24 given cases, which match exactly.
- Negative, huge and malformed numbers and seeds, a good named twice, tabs, CR LF, control
  characters, bytes that aren't UTF-8, no last newline, unreadable input, a full output device, and
  the game piped into itself.
- A 32 MB line took 0.4 s and 450 MB. 9,000 commands in week 52 took 2 s.

### For the owner to decide
None of these is a bug, since an owner could want each.
1. **Ctrl-D loses the report without warning.** With `--seed 2`, `open 40` and then the end of the
   input ends the game with no report, and nothing is saved. The ticket asks for that, but it's the
   same loss that led to the ticket.
2. **An early quitter isn't told the show's dish.** With `--seed 2`, `open 29` and `quit` leaves
   that finding out, and `open 30` has it. The ticket asks for "the same four findings". This is
   the open question in NOTES.md.
3. **Before week 8, a customer's habit is judged on fewer than eight weeks.** With `--seed 112`,
   `open 5` and `chat`, Mr. Gallagher says "I mostly go to the supermarket now". NOTES.md says that
   takes more than half of the last eight weeks away, and he can't have missed more than four. It's
   true of the weeks so far, so it may be only the note's wording that's off.
4. **A count of one is worded as many.** With `--seed 1`, `open` and `quit` says "1 are on the
   shelf". The ticket asks for the same words as at the year's end.

### What's called proved
I made these slips in scratch copies, and `stet prove` still passed. None is in the program.
- `quit` never ends the game, and after week 7 it gives no report. README.md's "Quitting" read as if
  both were ruled out.
- Each visit is counted twice, and a week at the supermarket as one meal.
- The game starts on another seed's orders, and the year ends with no report unless you `open 52`.

README.md also said that putting shelf space back leaves the game as it was. That holds only with no
`open`, `order` or `keep` in between.

## 2027-01-06, of 09f9bc9

**No bug found.** The review above took each week's sales from the register, so this one looked at
the customers behind them, and at play in a real terminal.

### What I tried, on the built program
- 2,400 games on 600 seeds, against a separate model of the customers. It was given the goods, the
  recipes, the starting plan and each seed's households and errands, and worked out the rest, with
  the code's figures for goodwill. The players changed nothing, stocked at random, stocked a few
  goods, overordered, or knew what everyone wanted. Between them they got all five closing lines.
- The model agreed on who came, what sold and what spoiled each week, on whom each chat reached, and
  on every word of 185,000 stories. It also agreed on `notes N` and `register N`, and on the
  report's table, meal counts, most abandoned meal, profit and closing line.
- In those 600 neighborhoods, no two weeks had the same errands. The show always began in weeks 16
  to 40. Its dish was in over half of the errands while it was on, and at most about a tenth
  otherwise. A random game's printed seed played it again.
- In a terminal: resizing, stopping and continuing, Ctrl-D in the middle of a line, an arrow key,
  and input that doesn't block. Nothing was lost after 11 minutes at the prompt, under Ctrl-S, or
  with a full pipe that nobody read.
- The whole shelf given to each good in turn, with a full order all year. No line passed 80 columns.
  Also near misses such as `open 4 weeks`, `order 6 eggs` and `quit now`, which are all refused.

### For the owner to decide
None of these is a bug, since an owner could want each.
1. **Ctrl-C loses the report too.** With `--seed 2`, `open 40` and then Ctrl-C ends the game at once,
   with no report and nothing saved. The ticket speaks only of `quit` and the end of the input.
2. **A tie for the most abandoned meal isn't mentioned.** With `--seed 2`, `open` and `quit` says
   "The meal most often abandoned was spaghetti (3 times)". Mapo tofu and a Greek salad were also
   abandoned 3 times each. About one report in twenty of my games had a tie.
3. **The closing line goes only by the share of meals that went as planned.** With `--seed 2`, `open`
   and `quit` ends "People are surprised to hear that the shop is still open", after one profitable
   week. So did 196 of 200 seeds. And a player who never chats can be told "Word is getting around
   that you listen", as with `--seed 2` and the lines below. The ticket asks for the year's own
   closing line.

       shelf ketchup 1 cabbage 1 margarine 1 tomatoes 12 spinach 8 tortillas 4 feta 4
       keep tomatoes 24 spinach 16 tortillas 12 feta 16
       open
       quit
