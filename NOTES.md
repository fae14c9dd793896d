# Notes

## Open questions
The spec is a short brief, so these were decided without the owner.

- **What is the "stated limit" on spacers?** It could be a count or a height, so both apply: a setup
  uses no more spacers of a size than are listed, and its stack is no taller than the frame's
  `spacer_limit`.
- **Does toe overlap rule a frame out?** Here it doesn't, since the spec defines fitting by the
  saddle and hands alone. It's shown as a warning.
- **Should room to adjust outrank closeness?** Here it does. Anything within the tolerances is
  taken to be close enough, so closeness only breaks ties.
- **Should a post be set off its closest point to gain room?** Here it isn't. If the rider needs a
  post at its minimum insertion, it's shown there with no room, though 3 mm lower might meet the
  tolerance and count as 3 mm of room. So rule 6 compares each post at its closest setting.
- **Should room count from the setup, or from the rider's point?** Here it's from the setup, and
  unlike a post, spacers are offered off their closest point. If her hands are met exactly at a
  40 mm spacer limit, the best setup has 35 mm, is 5 mm off and shows ±5, though she can't go above
  her own height. Counting from her point would show ±0, and rank that frame lower.
- **Are whole millimeters fine enough for the post and the rails?** Here they are, so at any
  tolerance a frame that only just fits can be dropped. With 12.5 mm of rail travel only 12 is
  used, and a saddle that could get within 4.8 mm is 5.3 mm off and fails a tolerance of 5. Tenths
  would keep that frame, with settings that are harder to measure.
- **Should room in the stem count only stems of the same angle?** Here it goes by length alone, to
  the shortest and the longest that are listed, whatever their angles and the steps between them.
- **Do stems and spacers need a steerer diameter?** Here they all suit every fork. A seatpost does
  have to match the frame's diameter.

## Rules that must always hold
1. Every setup uses only parts that I listed, and a seatpost of the right diameter.
2. Every setup uses a whole number of spacers, no more than I have, within the frame's limit.
3. No seatpost is raised past its minimum insertion.
4. A frame fits only when one setup meets both the saddle and the hand tolerance.
5. A frame that can fit, with its post and rails at whole millimeters, is never left off the list.
6. Frames and setups with adjustment left in both directions come first.
7. A toe that can touch the front tire is never shown as clear.

## Other rules that a user would notice
- A tolerance is a straight-line distance, and a point that's exactly that far away meets it.
- Each post is offered at its one closest setting. The rails are taken to be level.
- A post can't go in deeper than the seat tube is long. Bottle bosses aren't known.
- Each height of spacers is offered once, made from the fewest pieces.
- Setups are ranked by fewest adjustments at an end of their range, then most room, then most room
  in the saddle and the bars added together, then closeness. Ties keep the files' order.
- Toe clearance is the narrowest gap in a turn of the cranks, seen from the side with the foot
  level. It ignores how far out the foot is, so a small overlap may miss the tire on the road.
- A miss is rounded up to 0.1 mm, and toe clearance is rounded down.
- Lengths go up to 3,000 mm, tube angles from 30° to 90°, and stem angles to 90° either way. One bad
  row stops the program with its file and line.
- The files have to be UTF-8, and no two columns can have the same name, even ones that aren't used.
- The first character typed in a field replaces its number, each time you come to it. Backspace
  edits the number instead.
- In the form a comma is a decimal point, and only one digit can follow it, so 1,000 is refused.
  Keys that can't be part of a number are ignored, and so is a paste.
- A blank or bad field in the form brings back the whole list. Only a frame that fits can be opened.
- A part's name is cut short if the screen has no room for it, so that the numbers and "flipped"
  stay in sight. A stem's angle is shown as it's listed, before any flip.
- The rider isn't saved.
