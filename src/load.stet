// Reads a workshop from a folder of CSV files.
import csv { Csv }
import io
import ./spacers { Spacer }
import ./workshop { Frame, Seatpost, Stem, Workshop }

pub data LoadError { message: Text }

pub fn read_workshop(folder: Path) -> Workshop {
  shop = Workshop.new(
    read_rows<Frame>("{folder}/frames.csv"),
    read_rows<Stem>("{folder}/stems.csv"),
    read_rows<Spacer>("{folder}/spacers.csv"),
    read_rows<Seatpost>("{folder}/seatposts.csv"),
  )
  shop.with_frames(shop.past_frames(), read_drafts("{folder}/drafts.csv"))
}

fn read_drafts(path: Path) -> List<Frame> {
  text = io.read_text(path) catch e {
    if e.reason is :missing { return [] }
    fail LoadError { message: "{e.unquoted()}" }
  }

  decode_drafts(path, text)
}

pub fn decode_drafts(path: Path, text: Str) -> List<Frame> {
  if looks_empty(text) { [] } else { decode_rows<Frame>(path, text) }
}

// A drafts.csv that looks empty counts as a missing one.
pub fn looks_empty(text: Str) -> Bool {
  text.trim_prefix("\u{feff}").bytes.all(byte => byte is ' ' | '\t' | '\r' | '\n')
}

fn read_rows<T: Csv + Owned>(path: Path) -> List<T> {
  text = io.read_text(path) catch e { fail LoadError { message: "{e.unquoted()}" } }
  decode_rows<T>(path, text)
}

fn decode_rows<T: Csv + Owned>(path: Path, text: Str) -> List<T> {
  csv.decode<T>(text, ',', csv.RecordOptions { trim_cells: true }) catch e {
    fail LoadError { message: "{path.display()}: {e}" }
  }
}
