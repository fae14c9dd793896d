// The numbers in a form's fields, as they're being typed.
import unicode

pub type Input = key(Char) | paste(Text)

fn can_be_in_number(char: Char) -> Bool { char is '0'..='9' | '.' | ',' | '-' }

// The standard readers also take an exponent, and so would read a slip such as 2e1 as 20.
pub fn has_only_number_keys(text: Str) -> Bool { text.chars.all(char => can_be_in_number(char)) }

pub type Entries {
  texts: List<Text>,
  // The first key of a number replaces what was there, and any key after that adds to it.
  is_typing: Bool = false,
}

pub fn Entries.new(take texts: List<Text>) -> Entries { Entries { texts } }

// Spaces at its ends don't count. They're stored, since the next key may put them in the middle.
pub fn Entries.text(self, row: Size) -> Str { unicode.trim(@texts[row]) }

pub fn Entries.stop_typing(edit self) { @is_typing = false }

pub fn Entries.enter(edit self, row: Size, input: Input) {
  text = match input {
    :key(char) if @is_typing => "{@texts[row]}{char}"
    :key(char) if can_be_in_number(char) => "{char}"
    :key(_) => return
    :paste(pasted) => Text(unicode.trim(pasted))
  }

  // A comma is a decimal point.
  @texts[row] = text.replace(",", ".")
  @is_typing = true
}

pub fn Entries.backspace(edit self, row: Size) {
  _ = @texts[row].pop()
  @is_typing = true
}

pub fn Entries.set(edit self, row: Size, text: Str) { @texts[row] = text }

// Returns none unless the text is a number with no more places than a D has.
pub fn read_number<D: Decimal>(text: Str) -> D? {
  if not has_only_number_keys(text) { return none }

  // D.read drops extra places if they're zeros, and so would take 1,000 for 1.
  if text.cut('.') is (_, some(places)) and places.size > D.places { return none }

  D.read(text)
}
