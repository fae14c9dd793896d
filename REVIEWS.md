# Reviews

## 2027-01-09, after the top spacer
**No bug was found.** A rider below is her saddle height, saddle setback, hand height and hand
reach, in the example workshop, with the other fields left as they start.

### What was tried
All of it was typed into the built program, on a terminal.
- **Answers.** 70 generated workshops and riders, with and without a top spacer, against a separate
  model. Of 212 listed frames, 207 agreed exactly and four differed by 0.1 mm in a rounded miss. The
  other had two stacks that were equally close to the micron. All 35 tailorings agreed, and 11 of
  those found a change.
- **Saving.** 29 shapes of drafts.csv, such as a byte order mark, extra columns, a row cut short and
  the file twice over, and 16 odd names. Also links, a replaced folder, a write that fails partway,
  and four copies of the program making 80 saves at once. Each save added its row or said why not,
  and nothing that was there was lost.
- **Screens.** Long names and a stack of seven sizes at 80 by 24, the ends of the rider's ranges,
  files with no rows, and 8,000 random keys and clicks with some resizing. Nothing panicked.
- **Size.** 240 frames and 90 stems are listed in about 1 s with spacers of 1 mm and up. Twelve
  frames with 30,000 stack heights take 10 s.

### For the owner to decide
None of these breaks a rule as it's written, but each could mislead or cost you something.
1. **A post can be offered deeper than a real frame takes it.** Bottle bosses and bends aren't
   known. For 520, 150, 690, 510, Lev's hardtail fits with 341 mm of post inside a 440 mm seat tube.
   Should a frame have a deepest insertion?
2. **Room ignores the steps between parts.** With only stems of 60, 110 and 150 at -6°, Cleo's road
   52 shows ±15 for 700, 205, 620, 470, though the nearest other stem is 40 mm away. Tailoring goes
   by the same room.
3. **The top spacer comes out of the stock,** which is the open question in NOTES.md. It can change
   the order: for 700, 205, 690, 440, a top spacer of 10 takes Hana's randonneur from first with ±15
   to second with ±7.5.
4. **A post is only offered at its closest setting.** For 805, 235, 669, 450, Hana's randonneur has
   its post right at the minimum insertion, with ±0, though 4 mm lower would still meet the
   tolerance. Settings are also whole millimeters, so a frame that only just fits can be lost.
5. **`q` and Escape drop an edited draft without asking,** and `q` loses the rider too.
6. **A saved draft that doesn't fit seems to vanish.** If other frames fit, the only sign of the
   save is that "5 of 12" becomes "5 of 13".
7. **Ignored keys can make another valid number.** `8 1/2` in Toe length is taken as 812. A pasted
   175 leaves Crank length at 170, without a word.
8. **A name such as `=1+1` is saved as it's typed,** so a spreadsheet may take it for a formula.
9. **Tailoring can hold the screen still for a while.** With 90 stems and a spacer limit of 60, it
   took 6 s to find that no change would do, and 25 s once shims of 0.2, 0.3 and 0.5 mm were listed.
