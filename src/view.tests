// A Session runs the view with no terminal.
import extra/tui
import ./load
import ./samples

with Fs, Disk = samples.example_disk()

const up = "\x1b[A"
const down = "\x1b[B"
const right = "\x1b[C"

// README.md's rider.
const rider_keys = "700\r205\r620\r470\r"

fn render(edit session: ui.Session, edit app: App) -> tui.Frame {
  session.render((edit provider) => with ui.View = edit provider { show(edit app) })
}

fn frame_after(keys: Str, size: (Int, Int) = (80, 24)) -> tui.Frame {
  var app = App.new(load.read_workshop("shop")), session = ui.Session.new(size)
  session.send_keys(keys)
  render(edit session, edit app)
}

fn screen_after(keys: Str) -> Text { frame_after(keys).text() }

test "every frame is listed until the rider is complete" {
  screen = screen_after("700\r205\r620\r")
  expect screen.contains("All frames: 12") and screen.contains("Lev's hardtail")
}

// The names in the list of frames, from the top.
fn listed(screen: Str) -> List<Text> {
  screen.lines().filter_map(line => {
    (_, panel) = line.cut_text("││ ")
    (owner, rest) = (try panel).cut('\'')
    if rest is none { none } else { Text(owner) }
  })
}

test "the list narrows as the last position is typed, with the most room first" {
  screen = screen_after("700\r205\r620\r470")
  expect screen.contains("Frames that fit: 5 of 12")
  expect listed(screen) == ["Cleo", "Dev", "Bo", "Eli", "Hana"]
}

test "a wider tolerance lets more frames in" {
  expect screen_after(rider_keys + down + right.repeat(5)).contains("Frames that fit: 9 of 12")
}

test "it says so when nothing fits" {
  screen = screen_after("1000\r205\r620\r470")
  expect screen.contains("No frame fits") and listed(screen) == []
}

test "a bad number is explained, and the last rider's list doesn't stay" {
  screen = screen_after(rider_keys + "-2")
  expect screen.contains("Needs 0 to 3000 mm") and screen.contains("All frames: 12")
}

test "digits go to the form only while it has the focus" {
  expect listed(screen_after(rider_keys + "\t99")).size == 5
  expect listed(screen_after(rider_keys + "\t\t" + up + "99")) == []
}

test "Enter in the last field goes to the frames, and a new search starts from the top" {
  expect ui.highlighted_text(frame_after(rider_keys + "\r".repeat(8) + down)).contains("Dev's")
  expect ui.highlighted_text(frame_after(rider_keys + "\t" + down + "\t" + right + "\t"))
    .contains("Cleo's")
}
