// Adds a draft to drafts.csv, which the builder may edit at any time too.
import csv
import io
import unicode
import ./load { LoadError, decode_drafts, looks_empty }
import ./workshop { Frame }

pub data SaveError { message: Text }

// The screen stands still while this waits for another copy of the program to finish a save.
const longest_wait = 5s

// Returns all the drafts that the file now has, with this one last.
pub fn save_draft(folder: Path, past: [Frame], typed_name: Str, numbers: Frame) -> List<Frame> {
  claim never uses files except [files.read, io.update]

  name = unicode.trim(typed_name)
  if name.is_blank() { fail SaveError { message: "The name can't be blank." } }
  if has_name(past, name) {
    fail SaveError { message: "A past frame already has that name." }
  }

  add_to_file(folder, Frame { ..numbers, name }) catch e {
    fail match e {
      SaveError(refusal) => refusal
      LoadError(unread) => SaveError { message: "Can't save: {unread.message}" }
      io.Error(failure) => SaveError { message: "Can't save: {failure.unquoted()}" }
    }
  }
}

fn has_name(frames: [Frame], name: Str) -> Bool {
  frames.any(frame => unicode.trim(frame.name) == name)
}

// The last three are the bytes of a byte order mark.
spec fn is_invisible(byte: u8) -> Bool { byte is ' ' | '\t' | '\r' | '\n' | 0xef | 0xbb | 0xbf }

fn add_to_file(folder: Path, draft: Frame) -> List<Frame> {
  path: Path = "{folder}/drafts.csv"

  // A save follows a link, so it could reach a file that must never be written.
  for own in ["frames", "stems", "spacers", "seatposts"] {
    if io.is_same_file(path, "{folder}/{own}.csv") {
      fail SaveError { message: "Can't save: drafts.csv is the same file as {own}.csv." }
    }
  }

  var drafts = List<Frame>()
  io.update(path, wait: longest_wait, contents => {
    // Every byte that the file had is kept, unless none of them could be seen.
    claim if succeeds and contents is some(had) {
      result.starts_with(had) or every byte in had { is_invisible(byte) }
    }

    text = (contents else []).utf8() else fail io.error(path, :not_utf8)
    earlier = decode_drafts(path, text)
    if has_name(earlier, draft.name) {
      fail SaveError { message: "A saved draft already has that name." }
    }

    kept = if looks_empty(text) { "" } else { text }
    longer = with_row(kept, draft) catch e { panic("a file that was read can take a row: {e}") }
    drafts = decode_drafts(path, longer)
    if drafts != earlier + [draft] { panic("the drafts wouldn't read back as they are") }
    longer.into_bytes()
  })

  drafts
}

// The row follows the file's own columns and line endings, and leaves any extra columns empty.
fn with_row(text: Str, draft: Frame) -> Text {
  claim if succeeds { result.starts_with(text) }

  line_ending = if text.contains("\r\n") { csv.LineEnding.crlf } else { csv.LineEnding.lf }
  var writer = csv.Writer.for_programs(',', line_ending: line_ending)
  if text.is_empty() {
    writer.write_header<Frame>()
  } else {
    writer.use_header(
      csv.named_reader(text, ',').names.map(column => Text(column.trim_chars(padding)))
    )
  }

  writer.write_record(draft)
  missing_break = if text.is_empty() or text.ends_with("\n") { "" } else { line_ending.text() }
  text + missing_break + writer.take_text()
}

// What reading drops from around a column's name.
const padding = ascii_set(" \t")
