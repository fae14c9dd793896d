# Frames That Fit This Rider

Narrows a builder's past bicycle designs to those that can put the saddle and handlebars where a
new rider needs them. It's a full-screen terminal program, for 80 by 24 characters or more.

    stet build
    tmp/main example

Type `700`, `205`, `620` and `470`, with Enter after each. The example's 12 frames narrow to 5.
Press Tab and then Enter to open the first, which lists its setups, sketches the best and shows the
toe clearance. If no frame fits, the list shows how close each one gets.

| Key | In the rider's form | In the list of frames | In an open frame |
|-|-|-|-|
| Up, Down | choose a field | choose a frame | choose a setup to sketch |
| digits, `.`, `-`, Backspace | type a value | | |
| Left, Right | take off or add 1 mm, or go to the next top spacer | | |
| Enter | go to the next field | open the frame | |
| Tab | go to the frames | go to the form | |
| Escape | | | go back, as Backspace does too |
| `d` | start a draft | start a draft | start a draft |
| `q` | quit | quit | quit |

The rider's points are measured straight up and straight along from the center of the bottom
bracket, and the form explains each field. Bar reach and rise start at 0, so the hands are at the
stem's bar clamp until you change them. You can also paste a number, which replaces the field's.
Anything else in a number, as in `2 1/2` or `2cm`, makes the field red until you correct it.

**Top spacer** is the thickness of one spacer that goes on top of the stem in every setup, or 0 for
none. It has to be a thickness in spacers.csv, and it comes out of that stock, so there's one fewer
for under the stem. It's shown as "On top". It doesn't raise the stem or count toward a frame's
spacer limit, and "Spacers" always means those under the stem.

**Room** is how far a setup can still go in every direction: the post down and up, the saddle back
and forward on its rails, the spacers down and up, and to a shorter and a longer stem that can be
fitted within 2° of the same angle. It counts from the post's closest setting and the closest stack
of spacers. Frames and setups with more room come first.

## Drafting a new frame
Once the rider is complete, `d` starts a draft from the frame that's open or selected, even if it
doesn't fit. The draft's fourteen numbers are typed as the rider's are, and each that you change has
its starting value beside it. After every key you see the stack, the reach and the toe clearance,
with the best setup if it fits, or else how close the saddle and the hands get.

| Key | In a draft |
|-|-|
| Up, Down, Enter | choose a number |
| Left, Right | take off or add 1 mm, or 0.1° |
| Tab | open it like any frame, if it fits |
| `t` | tailor it |
| `s` | save it under a name |
| Escape | drop it and go back |
| `q` | quit, without saving |

**Tailoring** moves the seat, top and head tubes by whole millimeters, 40 at most each. It takes the
least change that gives room of ±10 and clears the toe by 5 mm. If none does both, it takes the least
that gives the room, and says so. If none gives the room, the draft stays as it is.

**Saving** adds a row to drafts.csv, in the workshop's folder. That file has the columns of
frames.csv, and you may edit it at any time: its rows, its column order and any extra columns are
kept. Saved drafts are listed with the past frames, and marked "draft". A line below the list
confirms the save, and says if the draft doesn't fit this rider.

## Your own frames and parts
Copy the folder `example`, edit its four CSV files, and give its name in place of `example`. They're
never written, and are read only when the program starts, so start it again after you edit one.
Every column below is needed, and any others are ignored. Lengths are in millimeters, with one
decimal place at most, and angles are in degrees, with two.

Lengths go up to 3,000 mm, and a seat tube and a top tube each have to be 100 mm or more, in a draft
too. Tube angles go from 30° to 90°, and a stem's angle is within 45° either way. Nothing is
converted: one bad row stops the program with its file and line.

| File | Column | What it is |
|-|-|-|
| frames.csv | `name` | |
| | `seat_tube` | from the bottom bracket's center to the tube's top |
| | `top_tube` | the effective length: level, from the center of the head tube's top to the seat tube's axis |
| | `head_tube`, `chainstay` | their lengths, with the chainstay's from center to center |
| | `seat_angle`, `head_angle` | from the ground |
| | `bb_drop` | how far the bottom bracket is below the axles |
| | `fork_length`, `fork_rake` | from the crown to the axle, along the steerer and square to it |
| | `wheel_radius` | to the outside of the tire, or of a fender |
| | `lower_headset`, `upper_headset` | the height that each adds outside the head tube |
| | `post_diameter` | the seatpost that it takes |
| | `spacer_limit` | the tallest stack of spacers that's allowed under the stem |
| stems.csv | `name`, `length` | from the steerer's center to the bar's |
| | `angle` | from square to the steerer, so a stem marked 84° is -6, and -17 is level on a 73° head tube |
| | `clamp_height` | how much steerer it covers |
| | `flips` | `yes` if it may be turned over, or `no` |
| spacers.csv | `thickness`, `count` | a size, and how many you have |
| seatposts.csv | `name`, `diameter` | |
| | `length` | from its bottom to the rails |
| | `setback` | how far the clamp is behind its axis |
| | `min_insertion` | the least that has to be inside the frame |
| | `min_extension` | the least that shows, from the frame's top to the rails |

## What's proved
These hold for any workshop and rider.

**Limits**
- No frame or draft has a seat tube or a top tube under 100 mm, and no stem is steeper than 45°.
  That's checked whenever one is made. That a bad row or field is refused with a reason is only
  tested.

**Setups**
- Every setup uses a listed stem and a listed seatpost of the frame's diameter.
- Its spacers are whole ones, and no more of a size than you have, counting the one on top. Those
  under the stem are within the frame's limit.
- Its seatpost is never raised past its minimum insertion.
- Its room is exactly the distance to each end of an adjustment. The post and the rails count in
  whole millimeters. The spacers go from none to the tallest allowed stack. The stem goes from the
  shortest to the longest that can be fitted within 2° of its own. You may not have the spacers or
  the stems for the steps in between.
- Its misses are the true distances from the rider's two points, rounded up to 0.1 mm.
- A frame's setups pair every post that can work with every stem that can, each way up that it
  can. Each post is at its closest setting.
- Each stem, each way up, is offered on one stack only. No allowed stack would put the hands closer,
  and none that's lower is as close.
- The top spacer doesn't move the hands. With none on top, the whole stock can go under the stem.

**The list**
- A frame is listed as fitting exactly when some such setup meets both tolerances. That covers every
  stem, every mix of spacers that leaves one for the top if it's needed, and every whole millimeter
  of the post and the rails.
- It's listed once, with the best of its setups. A post's other settings and a stem's other stacks
  aren't among those, even if they'd leave more room.
- No frame or setup comes before one with more room, and both follow the order in NOTES.md. A
  frame's room is that of its best setup.
- The list is always the one for the rider and the top spacer in the form.
- Opening a frame opens the selected one, and its setups are for that frame and that rider.

**The toe**
- Toe clearance is the gap between the toe's circle and the front tire's, rounded down to 0.1 mm.
- If the toe can touch the tire at any angle of the cranks, seen from the side, its cell in the list
  is red. So is the foot in the sketch, and the line below it says "touches" or "overlaps" in red.

**Drafts**
- A draft's best setup, and its setups when it's open, are those for the numbers in its form. They
  come from the same search as a past frame's, so all that's said of setups above holds for them.
- Its toe clearance is red if the toe can touch the tire.
- The change that tailoring finds moves only the three tubes, leaves each a valid length, and gives
  a best setup with room of ±10 or more. It's said to clear the toe by 5 mm exactly when it does.
- Tailoring gives up on the toe, or on the room, only if no change in its range gives it. No change
  that would do is smaller, or as small and ahead in a tie.
- A save only adds to the end of what it read from drafts.csv, unless that was nothing but blanks
  and byte order marks. Listing the saved drafts changes no past frame, and nothing but a save
  writes a file.
- A save's confirmation is given the new draft's name, and whether some setup fits it to the rider.

Every save also checks, before it writes, that the new file reads back as the earlier drafts and
then the new one. The limits in package.stet let the program write only drafts.csv, but if that's a
link, a save writes the file that it leads to.

### Where the proofs stop
- They take for granted the geometry that places the saddle, the hands, the axles and the rider's
  two points. That's only tested, against hand calculations, and against a separate model on
  generated frames, parts and riders.
- They start from the numbers that were read. Reading the files and the forms is only tested,
  including that no typed character is dropped. A number's range is checked as it's read.
- They end at the text and color of a cell in the list of fitting frames, a draft's toe clearance,
  the line about the toe and the foot's color. Handing those the right row or frame is only tested,
  as are the keys and all else that's drawn. That includes that a setup's details are all in sight,
  "On top", a save's confirmation, the number in the line about the toe, and that a toe that's clear
  isn't red.
- Also only tested: that ties keep the files' order, that no setup is listed twice, that a stack has
  the fewest spacers, and the closest frames when none fits.
- For a draft, it's only tested that it gets your parts, the rider and the top spacer, and so has
  the very same answers as a past frame. How close it gets when it doesn't fit is only tested too.
- For tailoring, it's only tested that each change is tried on the draft's own numbers, that the
  range is 40 mm, and that the change that's found reaches the form and the screen.
- For saving, it's only tested that a blank or taken name is refused, that a link to one of your
  four files is refused, and that a failed save or a power cut leaves the file whole.
- They're about calls that return. Indexes and overflow are checked at run time, and that none of
  those checks fails is only tested.

## The code
| In src/ | What it has |
|-|-|
| units, workshop, spacers, load | the frames and parts, and reading them |
| rider, form, entries | the rider, and typing her in |
| geometry, trial, saddle, bars, toe | where things are, and each half of the search |
| rating, setups, shortlist | ranking the setups and the frames |
| draft, frame_form, tailoring, save | a draft, and typing, tailoring and saving it |
| app, view, frame_view, draft_view, tables, sketch, dots, main | the interface |
| proofs/ | the lemmas for spacers, toe and tailoring |
