# Reviews

## 2027-01-09, after the top spacer
**No bug was found.** A rider below is her saddle height, saddle setback, hand height and hand
reach, in the example workshop, with the other fields left as they start.

### What was tried
All of it was typed into the built program, on a terminal.
- **Answers.** 70 generated workshops and riders, with and without a top spacer, against a separate
  model. Of 212 listed frames, 207 agreed exactly and four differed by 0.1 mm in a rounded miss. The
  other had two stacks that were equally close to the micron. All 35 tailorings agreed, and 11 of
  those found a change.
- **Saving.** 29 shapes of drafts.csv, such as a byte order mark, extra columns, a row cut short and
  the file twice over, and 16 odd names. Also links, a replaced folder, a write that fails partway,
  and four copies of the program making 80 saves at once. Each save added its row or said why not,
  and nothing that was there was lost.
- **Screens.** Long names and a stack of seven sizes at 80 by 24, the ends of the rider's ranges,
  files with no rows, and 8,000 random keys and clicks with some resizing. Nothing panicked.
- **Size.** 240 frames and 90 stems are listed in about 1 s with spacers of 1 mm and up. Twelve
  frames with 30,000 stack heights take 10 s.

### For the owner to decide
None of these breaks a rule as it's written, but each could mislead or cost you something.
1. **A post can be offered deeper than a real frame takes it.** Bottle bosses and bends aren't
   known. For 520, 150, 690, 510, Lev's hardtail fits with 341 mm of post inside a 440 mm seat tube.
   Should a frame have a deepest insertion?
2. **Room ignores the steps between parts.** With only stems of 60, 110 and 150 at -6°, Cleo's road
   52 shows ±15 for 700, 205, 620, 470, though the nearest other stem is 40 mm away. Tailoring goes
   by the same room.
3. **The top spacer comes out of the stock,** which is the open question in NOTES.md. It can change
   the order: for 700, 205, 690, 440, a top spacer of 10 takes Hana's randonneur from first with ±15
   to second with ±7.5.
4. **A post is only offered at its closest setting.** For 805, 235, 669, 450, Hana's randonneur has
   its post right at the minimum insertion, with ±0, though 4 mm lower would still meet the
   tolerance. Settings are also whole millimeters, so a frame that only just fits can be lost.
5. **`q` and Escape drop an edited draft without asking,** and `q` loses the rider too.
6. **A saved draft that doesn't fit seems to vanish.** If other frames fit, the only sign of the
   save is that "5 of 12" becomes "5 of 13".
7. **Ignored keys can make another valid number.** `8 1/2` in Toe length is taken as 812. A pasted
   175 leaves Crank length at 170, without a word.
8. **A name such as `=1+1` is saved as it's typed,** so a spreadsheet may take it for a formula.
9. **Tailoring can hold the screen still for a while.** With 90 stems and a spacer limit of 60, it
   took 6 s to find that no change would do, and 25 s once shims of 0.2, 0.3 and 0.5 mm were listed.

## 2027-01-09, a second look
This looked where the review above didn't. **It found one small bug, in what's shown.** It found no
wrong answer, lost data or panic. Riders are written as above.

### The bug
**At 24 rows, a setup's details can lose "Off by", and then "On top".** Copy the example workshop,
and replace these two files:

    stems.csv                                spacers.csv
    name,length,angle,clamp_height,flips     thickness,count
    A,88.9,-7.25,42,yes                      10,2
    B,101.6,-7.25,42,yes                     5,1
    C,127,-7.25,42,yes                       2.5,2
                                             1.5,1

At 80 by 24, enter 700, 205, 655, 455, with Top spacer at 2.5, and open Dev's road 54.
- **The right answer:** the details end with "On top 2.5" and "Off by saddle 0.6, hands 0.5". The
  ticket says that everything still fits 80 by 24, and NOTES.md says that the numbers stay in sight.
- **What it did:** the details end at "On top", with a "…" in the border, and there's no "Off by".
  It's also missing with Top spacer at 0, and at 120 by 24, but it's there at 80 by 25. The two
  misses are still in the table of setups.
- **A worse case:** make the rows of spacers.csv `10,2`, `5,1`, `2.5,1`, `1.5,1`, `0.5,1`, `0.3,1`
  and `0.2,1`. Enter 700, 205, 657, 455, with Top spacer at 10, and open Dev's road 54. Now "On top"
  is missing too, and nothing else on that screen shows the top spacer.

### What was tried
All of it was typed into the built program, on a terminal.
- **Details.** 40 generated workshops with shuffled columns, each with a rider made from a known
  setup at the post's and the spacers' limits. Each known frame was found at tolerances of 0.1 mm.
  At wider ones, all 638 setups of 74 frames were rebuilt from the text on the screen by a separate
  model. Their parts, spacers, room, misses and toe clearance agreed, and so did each frame's count.
- **Reading the four own files.** About 70 variants, such as spreadsheet exports, other encodings,
  no header, a file cut short or twice over, odd numbers, and control codes in names. Each was read
  as it's written, or refused with a reason. Also 27 more shapes of drafts.csv, mostly odd headers.
- **Keys.** Going back from each screen, drafting from a saved draft, tailoring twice, a whole
  session typed ahead, clicks behind the save dialog, and a resize in the middle of a number.
- **The process.** 16 ways to start it, including odd paths and pipes. After `q`, Ctrl-C, Ctrl-Z and
  four signals, the terminal was put back. Screens from 1 by 1 to 500 by 200 didn't panic.
- **Size.** 5,000 frames with the example's parts, and a frame with 11,040 setups, each took about a
  second or less.

### For the owner to decide
These follow on from the nine above.

10. **Edits to your four files aren't seen until the next start, and nothing says so.** A stem that
    was taken out of stems.csv was still offered, even after a save. A draft could also be saved
    under the name of a frame that had just been added to frames.csv.
11. **A number in another convention is taken without a word.** With the example's stems listed as
    84° and 73°, as makers often mark them, 700, 205, 620, 470 goes from five frames to none. A seat
    tube of 51, in centimeters, just drops its frame from those that fit.
12. **A drafts.csv that only looks empty stops the program.** One with no bytes counts as missing,
    but one with just a line break is refused with "name: there's no column with this name". So is a
    save to one that has just a byte order mark.
13. **Parts whose names differ only at the end can look the same.** At 80 by 24, "Thomson Elite
    Setback 27.2 x 410 silver" and its 330 twin are both "Thomson Elite Setback 27…" in a draft's
    results, and are cut shorter still in the table of setups. A post's length isn't shown.
