// A draft's fourteen numbers, as they're being typed.
import ./entries { Entries }
import ./ranges { Range }
import ./units { Offset, TubeAngle }
import ./workshop { Frame, can_reach_axle }

pub table Field | label: Str      | range: Range {
  seat_tube     | "Seat tube"     | :tube
  seat_angle    | "Seat angle"    | :angle
  top_tube      | "Top tube"      | :tube
  head_tube     | "Head tube"     | :positive
  head_angle    | "Head angle"    | :angle
  chainstay     | "Chainstay"     | :positive
  bb_drop       | "BB drop"       | :offset
  fork_length   | "Fork length"   | :positive
  fork_rake     | "Fork rake"     | :offset
  wheel_radius  | "Wheel radius"  | :positive
  lower_headset | "Lower headset" | :length
  upper_headset | "Upper headset" | :length
  post_diameter | "Post diameter" | :positive
  spacer_limit  | "Spacer limit"  | :length
}

// The field's number in this frame, as it would be typed.
fn Field.text_in(self, frame: Frame) -> Text {
  match self {
    :seat_tube => frame.seat_tube.short_text()
    :seat_angle => frame.seat_angle.short_text()
    :top_tube => frame.top_tube.short_text()
    :head_tube => frame.head_tube.short_text()
    :head_angle => frame.head_angle.short_text()
    :chainstay => frame.chainstay.short_text()
    :bb_drop => frame.bb_drop.short_text()
    :fork_length => frame.fork_length.short_text()
    :fork_rake => frame.fork_rake.short_text()
    :wheel_radius => frame.wheel_radius.short_text()
    :lower_headset => frame.lower_headset.short_text()
    :upper_headset => frame.upper_headset.short_text()
    :post_diameter => frame.post_diameter.short_text()
    :spacer_limit => frame.spacer_limit.short_text()
  }
}

// Its rows are in the order of `Field.all`.
pub type FrameForm { pub readonly start: Frame, pub entries: Entries }

fn texts_for(frame: Frame) -> List<Text> { Field.all.map(field => field.text_in(frame)) }

pub fn FrameForm.new(start: Frame) -> FrameForm {
  FrameForm { start, entries: Entries.new(Field.all.map(field => field.range), texts_for(start)) }
}

fn FrameForm.lacks_number(self, field: Field) -> Bool { not @entries.has_number(Int(field)) }

fn FrameForm.length(self, field: Field) -> Offset {
  @entries.length(Int(field)) else panic("the field has a length")
}

fn FrameForm.angle(self, field: Field) -> TubeAngle {
  @entries.angle(Int(field)) else panic("the field has an angle")
}

// Returns the starting value, if the field no longer has it.
pub fn FrameForm.changed_from(self, field: Field) -> Text? {
  start = field.text_in(@start)
  if field.range.tidied(@entries.text(Int(field))) == start { none } else { start }
}

// Returns what's wrong with the field, if anything.
pub fn FrameForm.problem(self, field: Field) -> Text? {
  if @lacks_number(field) { return "{field.label} needs {field.range.description()}." }

  if field is :chainstay | :bb_drop
      and not (@lacks_number(:chainstay) or @lacks_number(:bb_drop))
      and not can_reach_axle(@length(:chainstay), @length(:bb_drop)) {
    return "The chainstay has to be longer than the drop."
  }

  none
}

// Returns none while any field has a problem. The frame has the starting one's name.
pub fn FrameForm.frame(self) -> Frame? {
  if Field.all.any(field => @problem(field) is not none) { return none }

  Frame {
    name: @start.name,
    seat_tube: @length(:seat_tube),
    seat_angle: @angle(:seat_angle),
    top_tube: @length(:top_tube),
    head_tube: @length(:head_tube),
    head_angle: @angle(:head_angle),
    chainstay: @length(:chainstay),
    bb_drop: @length(:bb_drop),
    fork_length: @length(:fork_length),
    fork_rake: @length(:fork_rake),
    wheel_radius: @length(:wheel_radius),
    lower_headset: @length(:lower_headset),
    upper_headset: @length(:upper_headset),
    post_diameter: @length(:post_diameter),
    spacer_limit: @length(:spacer_limit),
  }
}

// Puts this frame's numbers in the fields. The starting values stay.
pub fn FrameForm.fill(edit self, frame: Frame) { @entries.fill(texts_for(frame)) }
