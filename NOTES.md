# Notes

## Open questions
The spec is a short brief, so these were decided without the owner.

- **What is the "stated limit" on spacers?** It could be a count or a height, so both apply: a setup
  uses no more spacers of a size than are listed, and its stack is no taller than the frame's
  `spacer_limit`.
- **Does toe overlap rule a frame out?** Here it doesn't, since the spec defines fitting by the
  saddle and hands alone. It's shown as a warning.
- **Should room to adjust outrank closeness?** Here it does. Anything within the tolerances is
  taken to be close enough, so closeness only breaks ties.
- **Do stems and spacers need a steerer diameter?** Here they all suit every fork. A seatpost does
  have to match the frame's diameter.

## Rules that must always hold
1. Every setup uses only parts that I listed, and a seatpost of the right diameter.
2. Every setup uses a whole number of spacers, no more than I have, within the frame's limit.
3. No seatpost is raised past its minimum insertion.
4. A frame fits only when one setup meets both the saddle and the hand tolerance.
5. A frame that can fit is never left off the list.
6. Frames and setups with adjustment left in both directions come first.
7. A toe that can touch the front tire is never shown as clear.
