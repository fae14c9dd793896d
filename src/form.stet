// The rider's measurements, as they're being typed.
import ./entries { Entries, read_number }
import ./rider { Rider }
import ./units { Length, Mm, Offset }

pub table Field    | label: Str         | initial: Str | is_signed: Bool {
  saddle_height    | "Saddle height"    | ""           | false
  saddle_setback   | "Saddle setback"   | ""           | true
  hand_height      | "Hand height"      | ""           | true
  hand_reach       | "Hand reach"       | ""           | true
  saddle_tolerance | "Saddle tolerance" | "5"          | false
  hand_tolerance   | "Hand tolerance"   | "5"          | false
  saddle_thickness | "Saddle thickness" | "40"         | false
  rail_travel      | "Rail travel"      | "20"         | false
  bar_reach        | "Bar reach"        | "0"          | true
  bar_rise         | "Bar rise"         | "0"          | true
  crank_length     | "Crank length"     | "170"        | false
  toe_length       | "Toe length"       | "85"         | false
}

pub table hint(field: Field) -> Str {
  :saddle_height    => "Straight up from the bottom bracket to the saddle's top, at mid-rail."
  :saddle_setback   => "How far that point on the saddle is behind the bottom bracket."
  :hand_height      => "How far the hands are above the bottom bracket."
  :hand_reach       => "How far the hands are ahead of the bottom bracket."
  :saddle_tolerance => "How far off the saddle may be, in any direction."
  :hand_tolerance   => "How far off the hands may be, in any direction."
  :saddle_thickness => "From the saddle's rails up to its top."
  :rail_travel      => "How far the saddle slides each way from mid-rail."
  :bar_reach        => "How far the hands are ahead of the stem's bar clamp."
  :bar_rise         => "How far the hands are above the stem's bar clamp."
  :crank_length     => "For toe clearance."
  :toe_length       => "From the pedal's axle to the tip of the shoe."
}

pub fn Field.range_text(self) -> Text {
  lowest = if @is_signed { -units.longest } else { 0 }
  "Needs {lowest} to {units.longest} mm, with one decimal place at most."
}

// Returns none unless the text is a number in this field's range.
fn Field.read(self, text: Str) -> Offset? {
  number = try Offset.of(try read_number<Mm>(text))
  if @is_signed or number >= 0 { number } else { none }
}

pub type Form {
  entries: Entries = Entries.new(Field.all.map(field => Text(field.initial))),
  pub readonly selected: Field = :saddle_height,
}

pub fn Form.new() -> Form { Form {} }

pub fn Form.text(self, field: Field) -> Str { @entries.text(Int(field)) }

pub fn Form.value(self, field: Field) -> Offset? { field.read(@text(field)) }

pub fn Form.is_invalid(self, field: Field) -> Bool {
  not @text(field).is_empty() and @value(field) is none
}

// Returns none until every field holds a number in its range.
pub fn Form.rider(self) -> Rider? {
  Rider {
    saddle_height: try @value(:saddle_height),
    saddle_setback: try @value(:saddle_setback),
    saddle_tolerance: try @value(:saddle_tolerance),
    hand_height: try @value(:hand_height),
    hand_reach: try @value(:hand_reach),
    hand_tolerance: try @value(:hand_tolerance),
    saddle_thickness: try @value(:saddle_thickness),
    rail_travel: try @value(:rail_travel),
    bar_reach: try @value(:bar_reach),
    bar_rise: try @value(:bar_rise),
    crank_length: try @value(:crank_length),
    toe_length: try @value(:toe_length),
  }
}

pub fn Form.select(edit self, field: Field) {
  @selected = field
  @stop_typing()
}

pub fn Form.stop_typing(edit self) { @entries.stop_typing() }

pub fn Form.type_char(edit self, char: Char) { @entries.type_char(Int(@selected), char) }

pub fn Form.backspace(edit self) { @entries.backspace(Int(@selected)) }

// Does nothing unless the field holds a number, and the new one is in its range too.
pub fn Form.nudge(edit self, step: Mm) {
  value = @value(@selected) else return
  text = (value + step).short_text()
  if @selected.read(text) is not none { @entries.set(Int(@selected), text) }
  @stop_typing()
}
