# Frames That Fit This Rider

This program is for a custom bicycle builder who likes to start from a design that has already
worked. You give it your past frames, the stems, spacers and seatposts that you have, and where a
new rider needs her saddle and hands. It lists the frames that can fit her, and shows how to set
each one up. If none is quite right, it helps you draft a new one.

## Try it
It fills the terminal, which needs to be 80 by 24 characters or more. Build it, and start it on the
example workshop:

    stet build
    tmp/main example

Type `700`, `205`, `620` and `470`, with Enter after each. The example's 12 frames narrow to 5, and
the top of the screen shows this:

    ╭ Rider (mm) ──────────────╮╭ Frames that fit: 5 of 12 ────────────────────────╮
    │ Saddle height       700  ││ Frame                  Room Saddle Hands    Toe  │
    │ Saddle setback      205  ││ Cleo's road 52          ±10    0.4   0.6  -11.5  │
    │ Hand height         620  ││ Dev's road 54            ±5    0.6   4.1  -13.1  │
    │ Hand reach          470  ││ Bo's crit bike           ±0    0.6   0.5  -17.4  │
    │ Saddle tolerance      5  ││ Eli's audax              ±0    0.4   2.2   -3.0  │
    │ Hand tolerance        5  ││ Hana's randonneur        ±0    0.4   2.7   24.1  │

Cleo's frame comes first because it has the most room, with 10 mm of adjustment left in every
direction. It puts the saddle within 0.4 mm of the rider's point and the hands within 0.6 mm, but
her toe would overlap the front tire by 11.5 mm. If no frame fits, the list shows how close each
one gets.

Press Tab and then Enter to open Cleo's frame. It has three workable setups, and the best is
sketched. That one uses the Setback 350 seatpost with 182 mm showing, and the 110 x 6° stem on 15 mm
of spacers. Press `q` to quit.

## Using it
The bottom line of each screen names its main keys. A draft has its own, which are given below.

| Key | In the rider's form | In the list of frames | In an open frame |
|-|-|-|-|
| Up, Down | choose a field | choose a frame | choose a setup to sketch |
| digits, `.`, `-`, Backspace | type a value | | |
| Left, Right | take off or add 1 mm, or go to the next top spacer | | |
| Enter | go to the next field | open the frame | |
| Tab | go to the frames | go to the form | |
| Escape | | | go back, as Backspace does too |
| `d` | start a draft | start a draft | start a draft |
| `q` | quit | quit | quit |

The rider's points are measured straight up and straight along from the center of the bottom
bracket, and a tolerance is a straight-line distance. The form explains each field. Bar reach and
rise start at 0, so the hands are at the stem's bar clamp until you change them. You can also paste
a number, which replaces the field's. Anything else in a number, as in `2 1/2` or `2cm`, makes the
field red until you correct it.

**Top spacer** is the thickness of one spacer that goes on top of the stem in every setup, or 0 for
none. It has to be a thickness in spacers.csv, and it comes out of that stock, so there's one fewer
for under the stem. It's shown as "On top". It doesn't raise the stem or count toward a frame's
spacer limit, and "Spacers" always means those under the stem.

**Room** is how far a setup can still go in every direction: the post down and up, the saddle back
and forward on its rails, the spacers down and up, and to a shorter and a longer stem that can be
fitted within 2° of the same angle. It's the distance to the nearest of those ends, and you may not
have the spacers or the stems for the steps in between. Each post is offered only at its closest
setting, and each stem on its closest stack of spacers, even if another would leave more room.

## Drafting a new frame
Once the rider is complete, `d` starts a draft from the frame that's open or selected, even if it
doesn't fit. The draft's fourteen numbers are typed as the rider's are, and each that you change has
its starting value beside it. After every key you see the stack, the reach and the toe clearance,
with the best setup if it fits, or else how close the saddle and the hands get.

| Key | In a draft |
|-|-|
| Up, Down, Enter | choose a number |
| Left, Right | take off or add 1 mm, or 0.1° |
| Tab | open it like any frame, if it fits |
| `t` | tailor it |
| `s` | save it under a name |
| Escape | drop it and go back |
| `q` | quit, without saving |

**Tailoring** moves the seat, top and head tubes by whole millimeters, 40 at most each. It takes the
least change that gives room of ±10 and clears the toe by 5 mm. If none does both, it takes the
least that gives the room, and says so. If none gives the room, the draft stays as it is.

**Saving** adds a row to drafts.csv, in the workshop's folder. That file has the columns of
frames.csv, and you may edit it at any time: its rows, its column order and any extra columns are
kept. Saved drafts are listed with the past frames, and marked "draft". A line below the list
confirms the save, and says if the draft doesn't fit this rider.

## Your own frames and parts
Copy the folder `example`, edit its four CSV files, and give its name in place of `example`. They're
never written, and are read only when the program starts, so start it again after you edit one.
Every column below is needed, and any others are ignored. Lengths are in millimeters, with one
decimal place at most, and angles are in degrees, with two.

Lengths go up to 3,000 mm, and a seat tube and a top tube each have to be 100 mm or more, in a draft
too. Tube angles go from 30° to 90°, and a stem's angle is within 45° either way. Nothing is
converted: one bad row stops the program with its file and line.

| File | Column | What it is |
|-|-|-|
| frames.csv | `name` | |
| | `seat_tube` | from the bottom bracket's center to the tube's top |
| | `top_tube` | the effective length: level, from the center of the head tube's top to the seat tube's axis |
| | `head_tube`, `chainstay` | their lengths, with the chainstay's from center to center |
| | `seat_angle`, `head_angle` | from the ground |
| | `bb_drop` | how far the bottom bracket is below the axles |
| | `fork_length`, `fork_rake` | from the crown to the axle, along the steerer and square to it |
| | `wheel_radius` | to the outside of the tire, or of a fender |
| | `lower_headset`, `upper_headset` | the height that each adds outside the head tube |
| | `post_diameter` | the seatpost that it takes |
| | `spacer_limit` | the tallest stack of spacers that's allowed under the stem |
| stems.csv | `name`, `length` | from the steerer's center to the bar's |
| | `angle` | from square to the steerer, so a stem marked 84° is -6, and -17 is level on a 73° head tube |
| | `clamp_height` | how much steerer it covers |
| | `flips` | `yes` if it may be turned over, or `no` |
| spacers.csv | `thickness`, `count` | a size, and how many you have |
| seatposts.csv | `name`, `diameter` | |
| | `length` | from its bottom to the rails |
| | `setback` | how far the clamp is behind its axis |
| | `min_insertion` | the least that has to be inside the frame |
| | `min_extension` | the least that shows, from the frame's top to the rails |

## What you can rely on
What's proved holds for every workshop and rider. What's only tested has been tried on examples and
on generated inputs.

### Proved
- **A setup keeps to your parts and limits.** It uses a listed stem, and a listed seatpost of the
  frame's diameter that isn't raised past its minimum insertion. Its spacers are whole ones that you
  have, counting the one on top. Those under the stem are within the frame's limit, and only they
  place the hands.
- **No frame that fits is missed, and none that doesn't is said to fit.** That covers every stem,
  every mix of your spacers, and every whole millimeter of the post and the rails. A frame's setups
  pair every post that works with every stem that does, each at its closest setting.
- **A setup's room and misses are right.** Its room is as described above, with the post and the
  rails counted in whole millimeters. Its misses are the distances from the rider's points, rounded
  up to 0.1 mm.
- **The most room comes first,** among the frames and among a frame's setups. Each frame is listed
  once, with its best setup.
- **A toe that can touch the tire is red** in the list, the sketch, the line below the sketch and a
  draft's results. Its clearance is seen from the side, and rounded down to 0.1 mm.
- **The answers follow your numbers.** The list and an open frame are always for the rider and the
  top spacer in the form. A draft's setups are for its present numbers, and come from the same
  search.
- **Tailoring finds the least change that will do,** and gives up on the toe or the room only if no
  change in its range gives it. That change has the room and the toe clearance that it reports.
- **A save only adds to the end of drafts.csv,** unless that file was blank, and it changes no past
  frame. Nothing else writes a file.

### Checked each time
- No frame or draft is made with a seat or top tube under 100 mm, nor a stem steeper than 45°.
- Before a save writes, it checks that the new file reads back as the earlier drafts and then the
  new one. It may write only drafts.csv, but if that's a link, it writes the file that it leads to.

### Only tested
- **The geometry** that places the saddle, the hands, the axles and the rider's points. The proofs
  take it for granted. It's tested against hand calculations and a separate model.
- **Reading your files and your typing,** including that no character is dropped from a number. The
  proofs start from the numbers that were read.
- **The keys and the drawing.** The proofs end at the answers and the toe's color. Showing each in
  the right place, with nothing cut off, is only tested, and so is that a clear toe isn't red.
- **The lesser choices:** the order of ties, that no setup is listed twice, that a stack has the
  fewest spacers, and how close a frame or a draft gets when it doesn't fit.
- **That a draft is given your parts, the rider and the top spacer,** and so has the very same
  answers as a past frame. So is that tailoring tries each change on the draft's own numbers, goes
  as far as 40 mm, and puts what it finds in the form.
- **That a save refuses** a blank or taken name, or a link to one of your four files, and that a
  failed save or a power cut leaves the file whole.
- **That the program doesn't crash or hang.** The proofs are about the answers that it gives.

## The code
`stet prove` proves the claims, and `stet test --scripts` runs the tests. NOTES.md has the rules.

| In src/ | What it has |
|-|-|
| units, workshop, spacers, load | the frames and parts, and reading them |
| geometry, rider, trial, saddle, bars, toe | where things are, and each half of the search |
| rating, setups, shortlist | ranking the setups and the frames |
| ranges, entries | what a field can hold, and typing into it, for both forms |
| form, frame_form | the rider's fields, and a draft's |
| draft, tailoring, save | a draft, and tailoring and saving it |
| main, app, open_frame | starting up, and the state of the interface |
| view | choosing the screen |
| list_view, rider_view, frame_view, draft_view | the screens |
| form_view, display | the keys of both forms, and the styles and wording that the screens share |
| sketch, dots | the drawing of a frame |
| proofs/ | the lemmas for spacers, toe and tailoring |

A module's tests are in the .tests file beside it. They share the frames and parts in samples.tests,
and the screens' tests run the program through program.tests. test/run.stet types into the built
program on a real terminal.
