// The rider's measurements, as they're being typed.
import ./entries { Entries, Input, has_only_number_keys, read_number }
import ./rider { Rider }
import ./spacers { Spacer }
import ./units { Length, Mm, Offset }

pub table Field    | label: Str         | initial: Str | is_signed: Bool {
  saddle_height    | "Saddle height"    | ""           | false
  saddle_setback   | "Saddle setback"   | ""           | true
  hand_height      | "Hand height"      | ""           | true
  hand_reach       | "Hand reach"       | ""           | true
  saddle_tolerance | "Saddle tolerance" | "5"          | false
  hand_tolerance   | "Hand tolerance"   | "5"          | false
  saddle_thickness | "Saddle thickness" | "40"         | false
  rail_travel      | "Rail travel"      | "20"         | false
  bar_reach        | "Bar reach"        | "0"          | true
  bar_rise         | "Bar rise"         | "0"          | true
  crank_length     | "Crank length"     | "170"        | false
  toe_length       | "Toe length"       | "85"         | false
  top_spacer       | "Top spacer"       | "0"          | false
}

pub table hint(field: Field) -> Str {
  :saddle_height    => "Straight up from the bottom bracket to the saddle's top, at mid-rail."
  :saddle_setback   => "How far that point on the saddle is behind the bottom bracket."
  :hand_height      => "How far the hands are above the bottom bracket."
  :hand_reach       => "How far the hands are ahead of the bottom bracket."
  :saddle_tolerance => "How far off the saddle may be, in any direction."
  :hand_tolerance   => "How far off the hands may be, in any direction."
  :saddle_thickness => "From the saddle's rails up to its top."
  :rail_travel      => "How far the saddle slides each way from mid-rail."
  :bar_reach        => "How far the hands are ahead of the stem's bar clamp."
  :bar_rise         => "How far the hands are above the stem's bar clamp."
  :crank_length     => "For toe clearance."
  :toe_length       => "From the pedal's axle to the tip of the shoe."
  :top_spacer       => "One spacer from your stock, on top of the stem. 0 is none."
}

pub fn Field.range_text(self) -> Text {
  if self is :top_spacer {
    return "Needs 0 or a listed thickness, with one decimal place at most."
  }

  lowest = if @is_signed { -units.longest } else { 0 }
  "Needs {lowest} to {units.longest} mm, with one decimal place at most."
}

// Returns none unless the text is a number in this field's range.
fn Field.read(self, text: Str) -> Offset? {
  number = try Offset.of(try read_number<Mm>(text))
  if @is_signed or number >= 0 { number } else { none }
}

pub type Form {
  entries: Entries = Entries.new(Field.all.map(field => Text(field.initial))),
  pub readonly selected: Field = :saddle_height,
  // What the top spacer can be: 0, and each thickness that's listed.
  top_spacers: Frozen<List<Length>>,
}

pub fn Form.new(stock: [Spacer]) -> Form {
  var choices: List<Length> = [0]
  for spacer in stock { choices.push(spacer.thickness) }
  Form { top_spacers: Frozen.of(choices) }
}

pub fn Form.text(self, field: Field) -> Str { @entries.text(Int(field)) }

pub fn Form.value(self, field: Field) -> Offset? {
  number = try field.read(@text(field))
  if field is :top_spacer and not @top_spacers.value.has(number) { none } else { number }
}

pub fn Form.top_spacer(self) -> Length? { try @value(:top_spacer) }

pub fn Form.is_invalid(self, field: Field) -> Bool {
  not @text(field).is_empty() and @value(field) is none
}

// Returns none until every field holds a number in its range. That includes the top spacer, though
// it goes to the workshop and not to the rider.
pub fn Form.rider(self) -> Rider? {
  if @top_spacer() is none { return none }

  Rider {
    saddle_height: try @value(:saddle_height),
    saddle_setback: try @value(:saddle_setback),
    saddle_tolerance: try @value(:saddle_tolerance),
    hand_height: try @value(:hand_height),
    hand_reach: try @value(:hand_reach),
    hand_tolerance: try @value(:hand_tolerance),
    saddle_thickness: try @value(:saddle_thickness),
    rail_travel: try @value(:rail_travel),
    bar_reach: try @value(:bar_reach),
    bar_rise: try @value(:bar_rise),
    crank_length: try @value(:crank_length),
    toe_length: try @value(:toe_length),
  }
}

pub fn Form.select(edit self, field: Field) {
  @selected = field
  @stop_typing()
}

pub fn Form.stop_typing(edit self) { @entries.stop_typing() }

pub fn Form.enter(edit self, input: Input) { @entries.enter(Int(@selected), input) }

pub fn Form.backspace(edit self) { @entries.backspace(Int(@selected)) }

// Does nothing unless the field holds a number, and the new one is in its range too.
pub fn Form.nudge(edit self, step: Mm) {
  if @selected is :top_spacer { return @nudge_top_spacer(step > 0) }

  value = @value(@selected) else return
  text = (value + step).short_text()
  if @selected.read(text) is not none { @entries.set(Int(@selected), text) }
  @stop_typing()
}

// Goes to the next thicker or thinner choice, if there is one. It starts from any number at all, so
// that's read as a float, which takes one that's out of range or has too many places.
fn Form.nudge_top_spacer(edit self, is_thicker: Bool) {
  if not has_only_number_keys(@text(:top_spacer)) { return }

  typed = @text(:top_spacer).to_float() else return
  next = if is_thicker {
    @top_spacers.value.filter(choice => F64(choice) > typed).min()
  } else {
    @top_spacers.value.filter(choice => F64(choice) < typed).max()
  }

  if next is some(choice) { @entries.set(Int(@selected), choice.short_text()) }
  @stop_typing()
}
