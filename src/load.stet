// Reads a workshop from a folder of CSV files.
import csv { Csv }
import io
import ./spacers { Spacer }
import ./workshop { Frame, Seatpost, Stem, Workshop }

pub data LoadError { message: Text }

pub fn read_workshop(folder: Path) -> Workshop {
  Workshop.new(
    read_rows<Frame>("{folder}/frames.csv"),
    read_rows<Stem>("{folder}/stems.csv"),
    read_rows<Spacer>("{folder}/spacers.csv"),
    read_rows<Seatpost>("{folder}/seatposts.csv"),
  )
}

fn read_rows<T: Csv + Owned>(path: Path) -> List<T> {
  text = io.read_text(path) catch e { fail LoadError { message: "{e.unquoted()}" } }
  csv.decode<T>(text, ',', csv.RecordOptions { trim_cells: true }) catch e {
    fail LoadError { message: "{path.display()}: {e}" }
  }
}
