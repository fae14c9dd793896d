// A draft's fourteen numbers, as they're being typed.
import ./entries { Entries, Input, read_number }
import ./units { Degrees, Length, Mm, Offset, PositiveLength, TubeAngle, TubeLength }
import ./workshop { Frame, can_reach_axle }

pub type Kind = tube | positive | length | offset | angle

pub table Field | label: Str      | kind: Kind {
  seat_tube     | "Seat tube"     | :tube
  seat_angle    | "Seat angle"    | :angle
  top_tube      | "Top tube"      | :tube
  head_tube     | "Head tube"     | :positive
  head_angle    | "Head angle"    | :angle
  chainstay     | "Chainstay"     | :positive
  bb_drop       | "BB drop"       | :offset
  fork_length   | "Fork length"   | :positive
  fork_rake     | "Fork rake"     | :offset
  wheel_radius  | "Wheel radius"  | :positive
  lower_headset | "Lower headset" | :length
  upper_headset | "Upper headset" | :length
  post_diameter | "Post diameter" | :positive
  spacer_limit  | "Spacer limit"  | :length
}

// The field's number in this frame, as it would be typed.
fn Field.text_in(self, frame: Frame) -> Text {
  match self {
    :seat_tube => frame.seat_tube.short_text()
    :seat_angle => frame.seat_angle.short_text()
    :top_tube => frame.top_tube.short_text()
    :head_tube => frame.head_tube.short_text()
    :head_angle => frame.head_angle.short_text()
    :chainstay => frame.chainstay.short_text()
    :bb_drop => frame.bb_drop.short_text()
    :fork_length => frame.fork_length.short_text()
    :fork_rake => frame.fork_rake.short_text()
    :wheel_radius => frame.wheel_radius.short_text()
    :lower_headset => frame.lower_headset.short_text()
    :upper_headset => frame.upper_headset.short_text()
    :post_diameter => frame.post_diameter.short_text()
    :spacer_limit => frame.spacer_limit.short_text()
  }
}

// Returns the number in its shortest spelling, or none unless it's one in this kind's range.
fn Kind.tidied(self, text: Str) -> Text? {
  match self {
    :tube => TubeLength.of(try read_number<Mm>(text))?.short_text()
    :positive => PositiveLength.of(try read_number<Mm>(text))?.short_text()
    :length => Length.of(try read_number<Mm>(text))?.short_text()
    :offset => Offset.of(try read_number<Mm>(text))?.short_text()
    :angle => TubeAngle.of(try read_number<Degrees>(text))?.short_text()
  }
}

fn Kind.range_text(self) -> Text {
  lowest = match self {
    :tube => "{units.shortest_tube}"
    :positive => "0.1"
    :length => "0"
    :offset => "{-units.longest}"
    :angle => return "30° to 90°, with two decimal places at most"
  }

  "{lowest} to {units.longest} mm, with one decimal place at most"
}

pub type FrameForm {
  pub readonly start: Frame,
  entries: Entries,
  pub readonly selected: Field = :seat_tube,
}

fn entries_for(frame: Frame) -> Entries {
  Entries.new(Field.all.map(field => field.text_in(frame)))
}

pub fn FrameForm.new(start: Frame) -> FrameForm { FrameForm { start, entries: entries_for(start) } }

pub fn FrameForm.text(self, field: Field) -> Str { @entries.text(Int(field)) }

// Whether the field is blank, or isn't a number in its range.
fn FrameForm.lacks_number(self, field: Field) -> Bool { field.kind.tidied(@text(field)) is none }

fn FrameForm.length(self, field: Field) -> Mm {
  read_number<Mm>(@text(field)) else panic("the field has a length")
}

fn FrameForm.angle(self, field: Field) -> Degrees {
  read_number<Degrees>(@text(field)) else panic("the field has an angle")
}

// Returns the starting value, if the field no longer has it.
pub fn FrameForm.changed_from(self, field: Field) -> Text? {
  start = field.text_in(@start)
  if field.kind.tidied(@text(field)) == start { none } else { start }
}

// Returns what's wrong with the field, if anything.
pub fn FrameForm.problem(self, field: Field) -> Text? {
  if @lacks_number(field) { return "{field.label} needs {field.kind.range_text()}." }

  if field is :chainstay | :bb_drop
      and not (@lacks_number(:chainstay) or @lacks_number(:bb_drop))
      and not can_reach_axle(@length(:chainstay), @length(:bb_drop)) {
    return "The chainstay has to be longer than the drop."
  }

  none
}

// Returns none while any field has a problem. The frame has the starting one's name.
pub fn FrameForm.frame(self) -> Frame? {
  if Field.all.any(field => @problem(field) is not none) { return none }

  Frame {
    name: @start.name,
    seat_tube: @length(:seat_tube),
    seat_angle: @angle(:seat_angle),
    top_tube: @length(:top_tube),
    head_tube: @length(:head_tube),
    head_angle: @angle(:head_angle),
    chainstay: @length(:chainstay),
    bb_drop: @length(:bb_drop),
    fork_length: @length(:fork_length),
    fork_rake: @length(:fork_rake),
    wheel_radius: @length(:wheel_radius),
    lower_headset: @length(:lower_headset),
    upper_headset: @length(:upper_headset),
    post_diameter: @length(:post_diameter),
    spacer_limit: @length(:spacer_limit),
  }
}

// Puts this frame's numbers in the fields. The starting values stay.
pub fn FrameForm.fill(edit self, frame: Frame) { @entries = entries_for(frame) }

pub fn FrameForm.select(edit self, field: Field) {
  @selected = field
  @stop_typing()
}

pub fn FrameForm.stop_typing(edit self) { @entries.stop_typing() }

pub fn FrameForm.enter(edit self, input: Input) { @entries.enter(Int(@selected), input) }

pub fn FrameForm.backspace(edit self) { @entries.backspace(Int(@selected)) }

// A step is 1 mm or 0.1°. It does nothing unless the field holds a number, and the new one is in
// its range too.
pub fn FrameForm.nudge(edit self, steps: Int) {
  field = @selected
  if @lacks_number(field) { return }

  text = if field.kind is :angle {
    (@angle(field) + Degrees.units(10 * steps)).short_text()
  } else {
    (@length(field) + Mm(steps)).short_text()
  }

  if field.kind.tidied(text) is not none { @entries.set(Int(field), text) }
  @stop_typing()
}
