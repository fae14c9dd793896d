// The numbers in a form's fields, as they're being typed.

// The keys that can be part of a number.
pub const number_keys = "0123456789.,-"

pub type Entries {
  texts: List<Text>,
  // The first key in a field replaces what was there, and later ones add to it.
  is_typing: Bool = false,
}

pub fn Entries.new(take texts: List<Text>) -> Entries { Entries { texts } }

pub fn Entries.text(self, row: Size) -> Str { @texts[row] }

pub fn Entries.stop_typing(edit self) { @is_typing = false }

pub fn Entries.type_char(edit self, row: Size, char: Char) {
  edit text = @texts[row]
  if not @is_typing { text.clear() }

  // If a decimal comma were ignored, 72,5 would be read as 725.
  text.push_char(if char == ',' { '.' } else { char })
  @is_typing = true
}

pub fn Entries.backspace(edit self, row: Size) {
  _ = @texts[row].pop()
  @is_typing = true
}

pub fn Entries.set(edit self, row: Size, text: Str) { @texts[row] = text }

// Returns none unless the text is a number with no more places than a D has.
pub fn read_number<D: Decimal>(text: Str) -> D? {
  // D.read drops extra places if they're zeros, and so would take 1,000 for 1.
  if text.cut('.') is (_, some(places)) and places.size > D.places { return none }

  D.read(text)
}
