// The rider's measurements, as they're being typed.
import ./entries { Entries }
import ./ranges { Range }
import ./rider { Rider }
import ./spacers { Spacer }
import ./units { Length, Offset }

pub table Field    | label: Str         | initial: Str {
  saddle_height    | "Saddle height"    | ""
  saddle_setback   | "Saddle setback"   | ""
  hand_height      | "Hand height"      | ""
  hand_reach       | "Hand reach"       | ""
  saddle_tolerance | "Saddle tolerance" | "5"
  hand_tolerance   | "Hand tolerance"   | "5"
  saddle_thickness | "Saddle thickness" | "40"
  rail_travel      | "Rail travel"      | "20"
  bar_reach        | "Bar reach"        | "0"
  bar_rise         | "Bar rise"         | "0"
  crank_length     | "Crank length"     | "170"
  toe_length       | "Toe length"       | "85"
  top_spacer       | "Top spacer"       | "0"
}

pub table hint(field: Field) -> Str {
  :saddle_height    => "Straight up from the bottom bracket to the saddle's top, at mid-rail."
  :saddle_setback   => "How far that point on the saddle is behind the bottom bracket."
  :hand_height      => "How far the hands are above the bottom bracket."
  :hand_reach       => "How far the hands are ahead of the bottom bracket."
  :saddle_tolerance => "How far off the saddle may be, in any direction."
  :hand_tolerance   => "How far off the hands may be, in any direction."
  :saddle_thickness => "From the saddle's rails up to its top."
  :rail_travel      => "How far the saddle slides each way from mid-rail."
  :bar_reach        => "How far the hands are ahead of the stem's bar clamp."
  :bar_rise         => "How far the hands are above the stem's bar clamp."
  :crank_length     => "For toe clearance."
  :toe_length       => "From the pedal's axle to the tip of the shoe."
  :top_spacer       => "One spacer from your stock, on top of the stem. 0 is none."
}

fn Field.range(self, stock: [Spacer]) -> Range {
  match self {
    :saddle_setback | :hand_height | :hand_reach | :bar_reach | :bar_rise => :offset
    :top_spacer => :thickness([Length(0)] + stock.map(spacer => Length(spacer.thickness)))
    else => :length
  }
}

// Its rows are in the order of `Field.all`.
pub type Form { pub entries: Entries }

pub fn Form.new(stock: [Spacer]) -> Form {
  Form {
    entries: Entries.new(
      Field.all.map(field => field.range(stock)),
      Field.all.map(field => Text(field.initial)),
    ),
  }
}

pub fn Form.value(self, field: Field) -> Offset? { @entries.length(Int(field)) }

pub fn Form.top_spacer(self) -> Length? { try @value(:top_spacer) }

// Returns what's wrong with the field, if anything. One that's blank just hasn't been filled in.
pub fn Form.problem(self, field: Field) -> Text? {
  row = Int(field)
  if @entries.text(row).is_empty() or @entries.has_number(row) { return none }

  "Needs {@entries.range(row).description()}."
}

// Returns none until every field holds a number in its range. That includes the top spacer, though
// it goes to the workshop and not to the rider.
pub fn Form.rider(self) -> Rider? {
  if @top_spacer() is none { return none }

  Rider {
    saddle_height: try @value(:saddle_height),
    saddle_setback: try @value(:saddle_setback),
    saddle_tolerance: try @value(:saddle_tolerance),
    hand_height: try @value(:hand_height),
    hand_reach: try @value(:hand_reach),
    hand_tolerance: try @value(:hand_tolerance),
    saddle_thickness: try @value(:saddle_thickness),
    rail_travel: try @value(:rail_travel),
    bar_reach: try @value(:bar_reach),
    bar_rise: try @value(:bar_rise),
    crank_length: try @value(:crank_length),
    toe_length: try @value(:toe_length),
  }
}
