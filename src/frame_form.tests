import csv
import ./ranges { Nudge }
import ./samples { road_frame }

fn typed(field: Field, keys: Str) -> FrameForm {
  var form = FrameForm.new(road_frame())
  form.entries.apply(:select(Int(field)))
  for char in keys.chars { form.entries.apply(:key(char)) }
  form
}

test "a new form gives back its frame, with nothing changed" (frame: Frame) {
  form = FrameForm.new(frame)
  expect form.frame() == frame and Field.all.all(field => form.changed_from(field) is none)
}

// Reads the road frame as a row of a file, with this entry in the field's own column.
fn read_as_row(field: Field, entry: Str) -> Frame? {
  text = samples.drafts_file(["Road"]).into_text() else panic("it's text")
  column = samples.frame_columns.split(',').list().find(field.name) else panic("it has a column")
  changed = csv.with_changes(text, csv.Writer.for_programs(','), [:set(2, column, entry)])
  frames = csv.decode<Frame>(changed, ',') catch _ { return none }
  frames[0]
}

test "each field takes just what its column of a frame's row does" {
  field = each(Field.all)
  entries = "-3000.1 -3000 -410 -409.9 -0.1 0 0.1 29.99 30 70 70.1 72.25 72.255 90 90.01 99.9 100 "
    + "409.9 410 3000 3000.1 - 7-2 7.2.5"
  for entry in entries.words() {
    form = typed(field, entry)
    expect (entry, form.frame()) == (entry, read_as_row(field, entry))
    expect (form.problem(field) is none) == (form.frame() is not none)
  }
}

test "a comma is a decimal point, and extra zeros after it are refused" {
  expect typed(:head_angle, "72,25").frame()?.head_angle == 72.25
  expect typed(:head_angle, "72,250").frame() is none and typed(:top_tube, "1,000").frame() is none
}

test "a problem names the field and its limits" {
  expect typed(:head_angle, "91").problem(:head_angle)
    == "Head angle needs 30° to 90°, with two decimal places at most."
  expect typed(:top_tube, "0").problem(:top_tube)
    == "Top tube needs 100 to 3000 mm, with one decimal place at most."
  expect typed(:head_tube, "0").problem(:head_tube)
    == "Head tube needs 0.1 to 3000 mm, with one decimal place at most."
  expect typed(:chainstay, "70").problem(each(Field.chainstay, Field.bb_drop))
    == "The chainstay has to be longer than the drop."
}

test "the starting value is given only while the number differs" {
  expect typed(:top_tube, each("555", "-")).changed_from(:top_tube) == "545"
  expect typed(:top_tube, each("545", "545.0", "0545")).changed_from(:top_tube) is none
}

test "a nudge is 1 mm or 0.1°, stays in range, and leaves a bad field alone" {
  (field, entry, nudge, expected) = each(
    (Field.top_tube, "545.5", Nudge.more, "546.5"),
    (Field.top_tube, "100.9", Nudge.less, "100.9"),
    (Field.head_tube, "1", Nudge.less, "1"),
    (Field.top_tube, "0", Nudge.more, "0"),
    (Field.fork_rake, "0", Nudge.less, "-1"),
    (Field.head_angle, "72.25", Nudge.less, "72.15"),
    (Field.head_angle, "89.9", Nudge.more, "90"),
    (Field.seat_angle, "89.95", Nudge.more, "89.95"),
  )
  var form = typed(field, entry)
  form.entries.apply(:nudge(nudge))
  expect form.entries.text(Int(field)) == expected
}
