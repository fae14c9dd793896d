// The numbers that a form's field can hold, and how Left and Right step through them.
import ./units { Degrees, Length, Mm, Offset, PositiveLength, TubeAngle, TubeLength }

pub type Range =
  | tube
  | positive
  | length
  | offset
  | angle
  | thickness(listed: List<Length>)  // a spacer's, and the list has 0 for none

pub type Nudge = less | more

pub fn can_be_in_number(char: Char) -> Bool { char is '0'..='9' | '.' | ',' | '-' }

// The standard readers also take an exponent, and so would read a slip such as 2e1 as 20.
fn has_only_number_keys(text: Str) -> Bool { text.chars.all(char => can_be_in_number(char)) }

// Returns none unless the text is a number with no more places than a D has.
fn read_number<D: Decimal>(text: Str) -> D? {
  if not has_only_number_keys(text) { return none }

  // D.read drops extra places if they're zeros, and so would take 1,000 for 1.
  if text.cut('.') is (_, some(places)) and places.size > D.places { return none }

  D.read(text)
}

// This takes even a number that's out of every range, or has too many places.
fn read_any_number(text: Str) -> F64? {
  if has_only_number_keys(text) { text.to_float() } else { none }
}

// Returns none unless the text is a length in this range.
pub fn Range.read_length(self, text: Str) -> Offset? {
  number = try read_number<Mm>(text)
  match self {
    :tube => try TubeLength.of(number)
    :positive => try PositiveLength.of(number)
    :length => try Length.of(number)
    :offset => Offset.of(number)
    :angle => none
    :thickness(listed) => try listed.first_where(choice => choice == number)
  }
}

// Returns none unless the text is an angle in this range.
pub fn Range.read_angle(self, text: Str) -> TubeAngle? {
  if self is :angle { TubeAngle.of(try read_number<Degrees>(text)) } else { none }
}

pub fn Range.has(self, text: Str) -> Bool {
  @read_angle(text) is not none or @read_length(text) is not none
}

// Returns the number in its shortest spelling, or none unless it's one in this range.
pub fn Range.tidied(self, text: Str) -> Text? {
  @read_angle(text)?.short_text() else @read_length(text)?.short_text()
}

// What a bad field is said to need.
pub fn Range.description(self) -> Text {
  lowest = match self {
    :tube => "{units.shortest_tube}"
    :positive => "0.1"
    :length => "0"
    :offset => "{-units.longest}"
    :angle => return "30° to 90°, with two decimal places at most"
    :thickness(_) => return "0 or a listed thickness, with one decimal place at most"
  }

  "{lowest} to {units.longest} mm, with one decimal place at most"
}

// Whether a nudge can start from this text.
pub fn Range.can_nudge(self, text: Str) -> Bool {
  if self is :thickness(_) { read_any_number(text) is not none } else { @has(text) }
}

// Returns the next number that way, or none if this range has no such number.
pub fn Range.nudged(self, text: Str, nudge: Nudge) -> Text? {
  sign = if nudge is :more { 1 } else { -1 }
  match self {
    :tube | :positive | :length | :offset => {
      @tidied(((try @read_length(text)) + Mm(sign)).text())
    }
    :angle => @tidied(((try @read_angle(text)) + Degrees.units(10 * sign)).text())
    :thickness(listed) => next_listed(listed, try read_any_number(text), nudge)?.short_text()
  }
}

fn next_listed(listed: [Length], from: F64, nudge: Nudge) -> Length? {
  match nudge {
    :less => listed.filter(choice => F64(choice) < from).max()
    :more => listed.filter(choice => F64(choice) > from).min()
  }
}

// What the bottom line calls Left and Right.
pub fn Range.nudge_names(self) -> (Str, Str) {
  match self {
    :tube | :positive | :length | :offset => ("-1", "+1")
    :angle => ("-0.1", "+0.1")
    :thickness(_) => ("thinner", "thicker")
  }
}
