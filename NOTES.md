# Notes

## Open questions
- Are `d`, `t` and `s` commands while they can do nothing, as when a field is bad? The ticket
  doesn't say. They're taken not to be, because of rule 15, so they go into a number I've begun.

## Rules that must always hold
1. Every setup uses only parts that I listed, and a seatpost of the right diameter.
2. Every setup uses a whole number of spacers, and no more than I have, counting the one on top.
   Those under the stem are within the frame's limit.
3. No seatpost is raised past its minimum insertion.
4. A frame fits only when one setup meets both the saddle and the hand tolerance.
5. A frame that can fit, with its post and rails at whole millimeters, is never left off the list.
6. Frames and setups with adjustment left in both directions come first.
7. A toe that can touch the front tire is never shown as clear.
8. Room to a shorter or longer stem never counts a stem that can't be fitted within 2° of the one in
   the setup.
9. No setup is offered when another allowed stack under the same stem, the same way up, would put
   the hands closer.
10. A draft gets exactly the answers that a past frame with the same numbers would, before and after
    it's saved.
11. Tailoring never reports room or toe clearance that the draft doesn't have, and never misses a
    smaller change that would do.
12. Drafting and saving never lose or alter a past frame or an earlier draft, even when a save
    fails. My four own files are never written.
13. With Top spacer at 0, every answer is as it would be with no such field.
14. The hands are placed by the spacers under the stem alone.
15. Once I've begun a number, no character is dropped to make it another number.
16. At 80 by 24 or more, a setup's details never lose a line.

## Other rules that a user would notice
- A tolerance is a straight-line distance, and a point that's exactly that far away meets it.
- The spacer limit is both my stock and a height: a setup uses no more spacers of a size than are
  listed, and its stack is no taller than the frame's `spacer_limit`.
- Steerer diameter isn't checked, so every stem and spacer suits every fork.
- The post and the rails are set in whole millimeters, even if a frame that only just fits is lost
  by it. The rails are taken to be level.
- Each post is offered at its one closest setting, even if another would leave more room.
- A post can't go in deeper than the seat tube is long. Bottle bosses aren't known.
- Each stem, each way up that it may go, is offered on one stack: the allowed height that puts the
  hands closest, or the lower of two that are equally close. That's judged to the micron, and not
  by the rounded miss. The stack is made from the fewest pieces.
- The spacers' room is down to no spacers, and up to the tallest allowed stack.
- A stem's fitted angle is its listed angle, or the opposite if it's flipped. Its room is to the
  shortest and the longest listed stem that can be fitted within 2° of that, whatever the steps
  between them. Exactly 2° counts, and a stem that may be flipped counts if either way up does.
- Room outranks closeness. Setups are ranked by fewest adjustments at an end of their range, then
  most room, then most room in the saddle and the bars added together, then closeness. Ties keep
  the files' order.
- Toe overlap is a warning, and doesn't stop a frame from fitting.
- Toe clearance is the narrowest gap in a turn of the cranks, seen from the side with the foot
  level. It ignores how far out the foot is, so a small overlap may miss the tire on the road.
- A miss is rounded up to 0.1 mm, and toe clearance is rounded down.
- The files have to be UTF-8, and no two columns can have the same name, even ones that aren't used.
- A digit, `.`, `,` or `-` begins a new number in a field, each time I come to it and after Left or
  Right. Backspace or a paste begins by editing instead. Until then, other characters are ignored.
- Once I've begun, every character that isn't a command goes into the field. `d`, `t` and `s` are
  commands only while the bottom line names them, so an angle of `7t2` is bad, and isn't 72.
- A paste replaces the field's text, less the spaces, tabs and line breaks at its ends. Nothing in
  it is a command, and what I type next is added to it.
- A field's number has only those four kinds of character, so `2e1` and `+5` are refused. Spaces at
  its ends don't count.
- In the form a comma is a decimal point, and only one digit can follow it, so 1,000 is refused.
- A blank or bad field in the form brings back the whole list. Only a frame that fits can be opened.
- A part's name is cut short with "…" if the screen has no room for it, so that the numbers and
  "flipped" stay in sight. The list of spacers is cut short only once each name is down to one row.
  Long numbers widen a setup's details, and the sketch gives way.
- A stem's angle is shown as it's listed, before any flip.
- The rider isn't saved.

### The top spacer
- It's 0, for none, or a thickness in spacers.csv. Any other number is a bad field. It goes on top
  of the stem in every setup of every frame and draft, and isn't saved with a draft.
- The stack under the stem, its room and tailoring all use the spacers that are left. Rows of
  spacers.csv that have the same thickness give up just one between them.
- A thickness that's listed with a count of 0 can be entered, but then nothing fits, and "no spacer"
  is shown in place of how far off the hands are.
- It doesn't count toward a frame's spacer limit, or in anything that's called "Spacers". It has its
  own line, "On top", unless it's 0, and isn't drawn in the sketch.
- Left and Right go to the next thinner or thicker of 0 and the listed thicknesses, even from a bad
  number. They do nothing if there isn't one, or if the field has no number.

### Drafts
- `d` needs a complete rider. It also works from her form, on the frame that's selected in the list.
  It does nothing while the unsaved draft itself is open.
- Escape drops a draft and goes back to where it was started, which may be an open frame. Neither
  that nor `q` asks first.
- A draft is typed as the rider is, within the limits of a frame's row. Its angles take two decimal
  places, and move by 0.1°. While a field is blank or bad it has no results, and can't be opened,
  tailored or saved.
- Tailoring moves only the seat, top and head tubes, each by up to 40 whole millimeters from its
  present value. It takes the least total change that gives room of ±10 and clears the toe by 5 mm,
  or else the least that gives the room, or else none. Ties go to the longer top tube, then head
  tube, then seat tube.
- A name loses the spaces at its ends, and is refused if it's blank or taken. It's taken if a past
  frame, or a row that's in drafts.csv at that moment, has exactly that name, so case counts.
- A save adds a last row to drafts.csv, and keeps all that was there. The name is written as it was
  typed, even if a spreadsheet would take it for a formula.
- A save is refused if drafts.csv has a bad row, or is a link to one of my own four files.
- A drafts.csv with nothing but spaces, tabs, line breaks or a leading byte order mark counts as a
  missing one, at the start and at a save. The save drops those characters.
- My own edits to drafts.csv reach the lists at the next save or start. After a save, the new draft
  is selected if it's in the list.
- A save is confirmed below the list, with the draft's name, which is cut short if it has to be. It
  also says if the draft doesn't fit this rider. That goes at my next key or paste, which does its
  usual job, but not at a click.
- Saved drafts come after past frames in a tie. A name is cut short to keep "draft" in sight.
