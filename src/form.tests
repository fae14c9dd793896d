import ./ranges { Nudge }
import ./units { Mm }

// It's out of order, has 10 mm twice, and has run out of 5 mm.
const stock = [
  Spacer { thickness: 10, count: 4 },
  Spacer { thickness: 2.5, count: 1 },
  Spacer { thickness: 10, count: 1 },
  Spacer { thickness: 5, count: 0 },
]

fn Form.select(edit self, field: Field) { @entries.apply(:select(Int(field))) }

fn Form.text(self, field: Field) -> Str { @entries.text(Int(field)) }

fn filled(entries: [Str], spacers: [Spacer] = stock) -> Form {
  var form = Form.new(spacers)
  for at, entry in entries {
    form.select(Field.all[at])
    for char in entry.chars { form.entries.apply(:key(char)) }
  }

  form
}

test "each field goes to its own measurement" {
  expect filled(["1", "2", "3", "4", "5", "6", "7", "8", "9", "10", "11", "12"]).rider() == Rider {
    saddle_height: 1,
    saddle_setback: 2,
    hand_height: 3,
    hand_reach: 4,
    saddle_tolerance: 5,
    hand_tolerance: 6,
    saddle_thickness: 7,
    rail_travel: 8,
    bar_reach: 9,
    bar_rise: 10,
    crank_length: 11,
    toe_length: 12,
  }
}

test "the four positions are all that has to be typed" {
  expect filled(["690", "200", "620"]).rider() is none
  expect filled(["690", "200", "620", "470"]).rider()?.hand_tolerance == 5
}

test "a point or a comma starts the tenths" {
  expect filled([each("690.5", "690,5")]).value(:saddle_height) == 690.5
  expect filled(["690."]).value(:saddle_height) == 690
}

test "what isn't a number in range is marked, and gives no rider" {
  form = filled([each("-1", "3000.1", "6.95", "6.9.5", "-", "6-9", "9".repeat(30)), "1", "1", "1"])
  expect form.problem(:saddle_height) is not none and form.rider() is none
}

test "a minus sign in any field gives a rider only if it's signed" {
  field = each(Field.all)
  var form = filled(["1", "1", "1", "1"])
  form.select(field)
  for char in "-4".chars { form.entries.apply(:key(char)) }
  is_signed = field is :saddle_setback | :hand_height | :hand_reach | :bar_reach | :bar_rise
  expect (form.rider() is not none) == is_signed
}

test "typing replaces a value, and Backspace corrects it" {
  var form = filled(["690"])
  form.select(:saddle_height)
  form.entries.apply(:backspace)
  form.entries.apply(:key('5'))
  expect form.text(:saddle_height) == "695"
  form.select(:hand_tolerance)
  form.entries.apply(:key('7'))
  expect form.text(:hand_tolerance) == "7"
}

test "a nudge stays in range, and leaves a blank alone" {
  var form = filled(["1.5"])
  form.entries.apply(:nudge(:less))
  form.entries.apply(:nudge(:less))
  expect form.text(:saddle_height) == "0.5"
  form.select(:hand_reach)
  form.entries.apply(:nudge(:more))
  expect form.text(:hand_reach) == ""
}

test "a thousands separator isn't taken for a decimal point" {
  expect filled([each("1,000", "1,100", "1.000")]).problem(:saddle_height) is not none
}

// Reads a number in tenths, a key at a time: a minus sign if any, digits, and then perhaps a point
// or a comma and one more digit. Spaces at its ends don't count.
fn model_tenths(typed: Str) -> Int? {
  keys = typed.trim()
  var tenths = 0, has_digit = false, has_point = false, is_finished = false
  for key in keys.trim_prefix("-").chars {
    if is_finished { return none }
    if key is '.' | ',' and not has_point {
      has_point = true
    } else {
      digit = Int(try key.to_digit(10))
      tenths = if has_point { tenths + digit } else { 10 * tenths + 10 * digit }
      (has_digit, is_finished) = (true, has_point)
    }
  }

  if not has_digit { none } else if keys.starts_with("-") { -tenths } else { tenths }
}

test "any five keys give the number that they spell, or none" {
  var entries: List<Text> = [""]
  for _ in 0..5 {
    entries = entries.flat_map(entry => "013.,- e+".chars.map(key => "{entry}{key}"))
    for entry in entries {
      var form = filled([])
      for (field, lowest) in [(Field.saddle_height, 0), (Field.saddle_setback, -30_000)] {
        form.select(field)
        form.entries.apply(:backspace)  // This begins the number, so that its first key can be any.
        for key in entry.chars { form.entries.apply(:key(key)) }
        expected = if model_tenths(entry) is some(n) and lowest <= n <= 30_000 { n } else { none }
        expect (entry, form.value(field)?.units) == (entry, expected)
      }
    }
  }
}

// A complete form, with these keys typed as its top spacer.
fn topped(keys: Str, spacers: [Spacer] = stock) -> Form {
  var form = filled(["1", "1", "1", "1"], spacers)
  form.select(:top_spacer)
  for char in keys.chars { form.entries.apply(:key(char)) }
  form
}

test "the top spacer is 0 or a listed thickness" {
  expect ["", "0", "2,5", "5.0", "10"].map(keys => topped(keys).top_spacer()) == [0, 0, 2.5, 5, 10]

  form = topped(each("7", "15", "2.4", "-5", "5.00", "3001", "."))
  expect form.problem(:top_spacer) is not none and form.rider() is none
}

fn nudged(keys: Str, nudge: Nudge, spacers: [Spacer] = stock) -> Text {
  var form = topped(keys, spacers)
  form.entries.apply(:nudge(nudge))
  form.text(:top_spacer)
}

test "a nudge goes to the next thinner or thicker top spacer, from any number" {
  (keys, thinner, thicker) = each(
    ("0", "0", "2.5"),
    ("2.5", "0", "5"),
    ("5.", "2.5", "10"),
    ("10.0", "5", "10.0"),
    ("7", "5", "10"),
    ("2.55", "2.5", "5"),
    ("-3", "-3", "0"),
    ("9999", "10", "9999"),
    ("-", "-", "-"),
    ("7 ", "5", "10"),
    ("7e0", "7e0", "7e0"),
  )
  expect (nudged(keys, :less), nudged(keys, :more)) == (thinner, thicker)
}

test "with no spacers listed, the top spacer stays at 0" {
  expect nudged("", each(Nudge.all), []) == "0"
}

// A thickness that differed from its own text, as a float, would be its own neighbor.
test "no thickness traps a nudge" {
  for tenths in 2..30_000 {
    (thinner, own, thicker) = (Mm.units(tenths - 1), Mm.units(tenths), Mm.units(tenths + 1))
    spacers = [thinner, own, thicker].map(thickness => Spacer { thickness, count: 1 })
    expect nudged(own.text(), :less, spacers) == thinner.short_text()
    expect nudged(own.text(), :more, spacers) == thicker.short_text()
  }
}
