// The fields of a form, as they're being typed. The rider's form and a draft's both use this.
import unicode
import ./ranges { Nudge, Range, can_be_in_number }
import ./units { Offset, TubeAngle }

// All that the builder can do in a form.
pub type Input =
  | key(Char)
  | paste(Text)
  | backspace
  | nudge(Nudge)
  | select(row: Size)
  | leave  // She has used a command, pressed Enter in the last field or moved the focus away.

// What holds a form. Each input goes through this, so that it can search again if a number changes.
pub trait FormOwner { edit_form(edit self, input: Input) }

// A field is known by its row.
pub type Entries {
  ranges: Frozen<List<Range>>,
  texts: List<Text>,
  pub readonly selected: Size = 0,
  // The first key of a number replaces what was there, and any key after that adds to it.
  pub readonly has_begun_number: Bool = false,
}

pub fn Entries.new(take ranges: List<Range>, take texts: List<Text>) -> Entries {
  require ranges.size == texts.size

  Entries { ranges: Frozen.of(ranges), texts }
}

pub fn Entries.size(self) -> Size { @texts.size }

pub fn Entries.range(self, row: Size) -> read Range { @ranges.value[row] }

// Spaces at its ends don't count. They're stored, since the next key may put them in the middle.
pub fn Entries.text(self, row: Size) -> Str { unicode.trim(@texts[row]) }

// These are false or none if the field is blank, or isn't a number in its range.
pub fn Entries.has_number(self, row: Size) -> Bool { @range(row).has(@text(row)) }

pub fn Entries.length(self, row: Size) -> Offset? { @range(row).read_length(@text(row)) }

pub fn Entries.angle(self, row: Size) -> TubeAngle? { @range(row).read_angle(@text(row)) }

// This alone decides when a number begins and ends.
pub fn Entries.apply(edit self, input: Input) {
  row = @selected
  match input {
    :key(char) if @has_begun_number => @put("{@texts[row]}{char}")
    :key(char) if can_be_in_number(char) => @put("{char}")
    :key(_) => return
    :paste(pasted) => @put(unicode.trim(pasted))
    :backspace => _ = @texts[row].pop()
    :nudge(nudge) => {
      if not @range(row).can_nudge(@text(row)) { return }
      if @range(row).nudged(@text(row), nudge) is some(next) { @put(next) }
    }
    :select(other) => @selected = other
    :leave => {}
  }

  @has_begun_number = input is :key(_) | :paste(_) | :backspace
}

// A comma is a decimal point.
fn Entries.put(edit self, text: Str) { @texts[@selected] = text.replace(",", ".") }

// Replaces the text of every field.
pub fn Entries.fill(edit self, take texts: List<Text>) {
  require texts.size == @texts.size

  @texts = texts
}
