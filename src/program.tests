// Runs the whole interface with no terminal, and reads back what it shows. Every screen test uses
// this, with `samples.example_disk()` as its disk.
import extra/term_ui as ui
import extra/tui
import ./app { App }
import ./load
import ./view
import ./workshop { Workshop }

pub const up = "\x1b[A"
pub const down = "\x1b[B"
pub const right = "\x1b[C"
pub const left = "\x1b[D"
pub const escape = "\x1b"
pub const backspace = "\x7f"

// README.md's rider. This leaves the focus in her form, on Saddle tolerance.
pub const rider_keys = "700\r205\r620\r470\r"

pub const to_hand_tolerance = rider_keys + down

// These go on to open Dev's frame, which is second in her list.
pub const open_keys = rider_keys + "\t" + down + "\r"

// Types the rider, and then these keys in the last field, which is Top spacer.
pub fn topped(keys: Str, rider: Str = "700\r205\r606\r474\r") -> Text {
  rider + down.repeat(8) + keys
}

// What a terminal sends when this text is pasted.
pub fn pasted(text: Str) -> Text { "\x1b[200~{text}\x1b[201~" }

// What can be typed into a field, which a session's `active_events` leaves out.
pub fn typing_events() -> List<tui.Event> {
  "0123456789.,- x".chars.map(char => tui.Event.key(:char(char), :plain)) + [tui.Event.paste("175")]
}

// `screen` is what it drew last.
pub data Program { app: App, session: ui.Session, screen: Screen }

// Starts the program on this workshop, and types the keys.
pub fn start_with(shop: Workshop, keys: Str, size: (Int, Int) = (80, 24)) -> Program {
  var program = Program {
    app: App.new(shop),
    session: ui.Session.new(size),
    screen: Screen { cells: tui.Frame.new((0, 0)) },
  }

  program.press(keys)
  program
}

// Starts the program on the folder `shop`, and types the keys.
pub fn start(keys: Str, size: (Int, Int) = (80, 24)) -> Program {
  start_with(load.read_workshop("shop"), keys, size)
}

pub fn screen_after(keys: Str, size: (Int, Int) = (80, 24)) -> Screen { start(keys, size).screen }

fn Program.draw(edit self) {
  @screen.cells = @session.render((edit provider) => with ui.View = edit provider {
    view.show(edit @app, "shop")
  })
}

pub fn Program.press(edit self, keys: Str) {
  @session.send_keys(keys)
  @draw()
}

pub fn Program.send(edit self, event: tui.Event) {
  @session.send_event(event)
  @draw()
}

// Sends one of the keys, clicks and pastes that could do something on this screen.
pub fn Program.send_any(edit self, choice: u8) {
  events = @session.active_events() + typing_events()
  @send(events[choice % events.size])
}

pub fn Program.resize(edit self, columns: Int, rows: Int) {
  @session.resize((columns, rows))
  @draw()
}

// Goes to the row that has this text, in the list or the form that has the focus.
pub fn Program.select(edit self, text: Str) {
  @press(up.repeat(20))
  for _ in 0..20 {
    if @screen.selection().contains(text) { return }
    @press(down)
  }

  panic("{text} isn't listed")
}

// Goes to the field that has this label, and types the keys.
pub fn Program.enter(edit self, label: Str, keys: Str) {
  @select(label)
  @press(keys)
}

// Clicks on the first place where the screen has this text.
pub fn Program.click(edit self, text: Str) {
  for row, line in @screen.text().lines() {
    (before, some(_)) = line.cut_text(text) else continue
    place = "{tui.display_width(before) + 1};{row + 1}"
    return @press("\x1b[<0;{place}M\x1b[<0;{place}m")
  }

  panic("{text} isn't shown")
}

pub fn Program.draft_from(edit self, name: Str) {
  @select(name)
  @press("d")
}

// Starts the program, types the rider and goes to the list of frames.
pub fn listing(rider: Str = "700 205 620 470") -> Program {
  start("{rider.replace(" ", "\r")}\r\t")
}

// Goes on from there to a draft from the frame that has this name.
pub fn drafting(name: Str, rider: Str = "700 205 620 470") -> Program {
  var program = listing(rider)
  program.draft_from(name)
  program
}

pub data Screen { cells: tui.Frame }

// Leaves single spaces between the words.
fn squeezed(text: Str) -> Text { text.words().list().join(" ") }

pub fn Screen.text(self) -> Text { @cells.text() }

// The text with its styles, a row at a time.
pub fn Screen.runs(self) -> List<List<tui.Run>> { @cells.runs() }

pub fn Screen.contains(self, text: Str) -> Bool { @text().contains(text) }

// This is like `contains`, but one space stands for any gap between words.
pub fn Screen.shows(self, text: Str) -> Bool { squeezed(@text()).contains(text) }

pub fn Screen.selection(self) -> Text { squeezed(ui.highlighted_text(@cells)) }

// Each piece of text that has this color, from the top.
pub fn Screen.colored(self, color: tui.Color) -> List<Text> {
  @runs()
    .flat_map(runs => runs.filter(run => run.style.color == color))
    .map(run => squeezed(run.text))
}

// Every screen has two panels side by side, and an open frame has a third below them.
pub type Panel = left | right | bottom

// The rows inside a panel, with single spaces between their words.
pub fn Screen.rows(self, panel: Panel) -> List<Text> {
  @text().lines().filter_map(line => {
    inside = (try line.strip_prefix("│")).trim_suffix("│")
    match (panel, inside.cut_text("││")) {
      (:left, (row, some(_))) | (:right, (_, some(row))) | (:bottom, (row, none)) => squeezed(row)
      else => none
    }
  })
}

// All that's in a panel, on one line.
pub fn Screen.words(self, panel: Panel) -> Text { squeezed(@rows(panel).join(" ")) }

// The owners of the frames in the list, from the top.
pub fn Screen.listed(self) -> List<Text> {
  @rows(:right)
    .filter_map(row => if row.cut('\'') is (owner, some(_)) { Text(owner) } else { none })
}

// An open frame's table of setups, from its headings down.
pub fn Screen.setup_rows(self) -> List<Text> { @rows(:bottom).filter(row => not row.is_empty()) }

// Each of a draft's numbers that's been changed, with its label.
pub fn Screen.changes(self) -> List<Text> {
  @rows(:left).filter_map(row => {
    if row.cut_text(" was ") is (change, some(_)) { Text(change) } else { none }
  })
}
