// Types into the built program, PROGRAM, on a terminal of its own, and checks what it draws. It
// does that for the example workshop, and for one that's far larger than a builder would have.
import exec
import io
import net
import settings
import tasks
import extra/tui

const example_files = embed "../example/"

// Plays the program's output on `screen`, which is a terminal emulator, until that shows `text`.
fn wait_for(terminal: net.Conn, edit screen: tui.Pane, text: Str) {
  while not screen.frame(0).text().contains(text) {
    output = tasks.limit_waits(30s, () => terminal.next()) catch _ { none }
    _ = screen.push(output else panic("it didn't show {text}, but {screen.frame(0).text()}"))
  }
}

// Runs the program on the folder `shop`. Each step is some keys, and what they should bring up.
fn play(steps: [(Str, Str)]) {
  program = settings.program("PROGRAM") else panic("PROGRAM isn't set")
  options = exec.Start {
    input: :terminal,
    output: :terminal,
    rows: 24,
    columns: 80,
    input_permit: exec.any_input(),
  }

  :started(child) = exec.start("{program} shop", options) else panic("it didn't start")
  terminal = Exec.stream(child, :input) else panic("it has no terminal")
  var screen = tui.Pane.new(80, 24, 0)
  for (keys, expected) in steps {
    terminal.add(keys.bytes)
    wait_for(terminal, edit screen, expected)
  }

  // Read to the end, since it can't end while the terminal's buffer is full.
  terminal.add("q".bytes)
  while tasks.limit_waits(10s, () => terminal.next()) is not none {}
  if not exec.wait_for_end(child) is :exited(0) { panic("it didn't end cleanly") }
}

fn pasted(text: Str) -> Text { "\x1b[200~{text}\x1b[201~" }

// Repeats a file's rows below its header.
fn multiply_rows(path: Path, times: Size) {
  text = io.read_text(path)
  (header, some(rows)) = text.cut('\n') else panic("there's a header")
  io.save(path, "{header}\n{rows.repeat(times)}")
}

fn main() {
  io.make_folders("shop")
  for (name, contents) in example_files { io.save("shop/{name}", contents) }
  play([
    ("", "All frames: 12"),
    ("700\r205\r620\r470\r", "Frames that fit: 5 of 12"),
    ("\t\r", "Toe overlaps the tire by 11.5 mm"),
    ("\x1b", "Frames that fit: 5 of 12"),
  ])

  // A slip makes a bad field, and a paste replaces it.
  play([
    ("", "All frames: 12"),
    ("700\r205\r620\r470\r\r2 1/2", "2 1/2"),
    (pasted("2,5\r"), "Frames that fit: 3 of 12"),
    (pasted("1q".repeat(500_000)), "Needs 0 to 3000 mm"),
    ("\x7f" + pasted("5"), "Frames that fit: 5 of 12"),
  ])

  // A draft is tailored, saved in a file that only looks empty, and is there at the next start.
  io.save("shop/drafts.csv", "\n")
  play([
    ("", "All frames: 12"),
    ("700\r205\r620\r470\r\t\x1b[Bd", "Draft from Dev's road 54"),
    ("t", "564 was 545"),
    ("squick\r", "Frames that fit: 6 of 13"),
  ])
  play([("", "All frames: 13"), ("700\r205\r620\r470\r", "quick draft")])
  for (name, contents) in example_files {
    if io.read("shop/{name}") != contents { panic("{name} was written") }
  }

  to_top_spacer = "700\r205\r620\r470{"\r".repeat(9)}"
  play([("", "All frames: 13"), ("{to_top_spacer}5\r\r", "On top   5")])

  multiply_rows("shop/frames.csv", 100)
  multiply_rows("shop/drafts.csv", 100)
  multiply_rows("shop/stems.csv", 10)
  multiply_rows("shop/seatposts.csv", 10)
  play([
    ("", "All frames: 1300"),
    ("700\r205\r620\r470\r", "Frames that fit: 600 of 1300"),
    ("\t\x1b[B\r", "workable setups"),
    // Tailoring takes longest when it has to try every change.
    ("d\r\r900t", "No change gives room"),
    ("sfar too long\r", "Frames that fit: 600 of 1301"),
    ("", `Draft "far too long" was saved. It doesn't fit this rider.`),
  ])

  // Each new top spacer searches every frame again.
  play([
    ("", "All frames: 1301"),
    (to_top_spacer, "Frames that fit: 600 of 1301"),
    ("\x1b[C\r\r", "On top   2.5"),
    ("d\r\r900t", "No change gives room"),
  ])
}
