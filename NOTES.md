# Notes

## Open questions
There are none.

## Rules that must always hold
1. Every setup uses only parts that I listed, and a seatpost of the right diameter.
2. Every setup uses a whole number of spacers, and no more of a size than I have, counting the one
   on top. Only those under the stem place the hands, and they're within the frame's limit.
3. No seatpost is raised past its minimum insertion.
4. A frame fits exactly when one setup, with its post and rails at whole millimeters, meets both the
   saddle and the hand tolerance. Such a frame is never left off the list.
5. Frames and setups with adjustment left in both directions come first. They're ranked by fewest
   adjustments at an end of their range, then most room, then most room in the saddle and the bars
   added together, then closeness. Ties keep the files' order, with saved drafts after past frames.
6. A toe that can touch the front tire is never shown as clear.
7. Room to a shorter or longer stem never counts a stem that can't be fitted within 2° of the one in
   the setup. A stem is fitted at its listed angle, or at the opposite if it's flipped, and one that
   may be flipped counts if either way up does. Exactly 2° counts.
8. Each stem, each way up that it may go, is offered on one stack only: the allowed one that puts
   the hands closest, to the micron, or the lower of two that are equally close.
9. A draft gets exactly the answers that a past frame with the same numbers would, before and after
   it's saved.
10. Tailoring never reports room or toe clearance that the draft doesn't have, and never misses a
    smaller change that would do.
11. Drafting and saving never lose or alter a past frame or an earlier draft, even when a save
    fails. My four own files are never written, so a save is refused if drafts.csv is a link to one.
12. Once I've begun a number, no character is dropped to make it another number. Every one that
    isn't a command goes into the field. `d`, `t` and `s` are commands only while they can do
    something, and the bottom line names them, so an angle of `7t2` is bad, and isn't 72.
13. At 80 by 24 or more, a setup's details never lose a line. Long numbers widen them, and the
    sketch gives way. A part's name is cut short with "…" to keep the numbers and "flipped" in
    sight, and the list of spacers is cut short only once each name is down to one row.

## Other rules that a user would notice

### Fitting
- A point that's exactly a tolerance away meets it.
- Steerer diameter isn't checked, so every stem and spacer suits every fork.
- The rails are taken to be level.
- A post can't go in deeper than the seat tube is long. Bottle bosses aren't known.
- A stack is made from the fewest spacers that give its height.
- The spacers' room is down to no spacers, and up to the tallest allowed stack.
- Toe overlap is a warning, and doesn't stop a frame from fitting.
- Toe clearance is the narrowest gap in a turn of the cranks, with the foot level. It ignores how
  far out the foot is, so a small overlap may miss the tire on the road.
- Only a frame that fits can be opened.
- A stem's angle is shown as it's listed, before any flip.
- The files have to be UTF-8, and no two columns can have the same name, even ones that aren't used.

### Typing, in either form
- A digit, `.`, `,` or `-` begins a new number each time I come to a field, and after Enter, a
  command, Left or Right. Backspace or a paste begins by editing instead. Until then, other
  characters are ignored.
- The exception is that Left and Right do nothing at all unless the field holds a number in its
  range. So `54`, Right and `0` make a top tube of 540. At an end of the range they leave the number
  as it is, but the next digit does begin a new one.
- A paste loses the spaces, tabs and line breaks at its ends. Nothing in it is a command, and what I
  type next is added to it.
- A number has only digits, a decimal point and a minus sign, so `2e1` and `+5` are refused. Spaces
  at its ends don't count.
- A comma is a decimal point. One digit can follow it in a length and two in an angle, so 1,000 is
  refused.
- A blank or bad field in the rider's form brings back the whole list. A blank one shows `?` and
  keeps its hint, and a bad one says what it needs.
- The rider isn't saved.

### The top spacer
- Drafts and tailoring have it too, but it isn't saved with a draft, or drawn in the sketch. It has
  no "On top" line when it's 0.
- Rows of spacers.csv that have the same thickness give up just one between them.
- A thickness that's listed with a count of 0 can be entered, but then nothing fits, and "no spacer"
  is shown in place of how far off the hands are.
- Left and Right go to the next thinner or thicker of 0 and the listed thicknesses, if there is one.
  Here they start from any number, even a bad one.

### Drafts
- `d` does nothing while the unsaved draft itself is open.
- Escape goes back to where the draft was started, which may be an open frame. Neither that nor `q`
  asks first.
- A draft's numbers have the limits of a frame's row. While a field is blank or bad the draft has no
  results, and can't be opened, tailored or saved.
- Tailoring starts from the draft's present numbers, and a change's size is its three moves added
  together. Ties go to the longer top tube, then head tube, then seat tube.
- A name loses the spaces at its ends, and is refused if it's blank or taken. It's taken if a past
  frame, or a row that's in drafts.csv at that moment, has exactly that name, so case counts.
- A name is saved as it was typed, even if a spreadsheet would take it for a formula. On the screen
  it's cut short to keep "draft", or the rest of a save's confirmation, in sight.
- A save is refused if drafts.csv has a bad row.
- A drafts.csv with nothing but spaces, tabs, line breaks or a leading byte order mark counts as a
  missing one, at the start and at a save. The save drops those characters.
- My own edits to drafts.csv reach the lists at the next save or start.
- After a save, the new draft is selected if it's in the list. The confirmation goes at my next key
  or paste, which does its usual job, but not at a click.
