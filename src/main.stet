// framefit FOLDER
//
// Narrows a builder's past frames to those that can fit a new rider.
import cli
import io
import screen_io { ScreenIo }
import system
import terminal
import extra/term_ui as ui
import ./app { App }
import ./load
import ./save
import ./view

// Finds the past frames that can fit a new rider. FOLDER holds frames.csv, stems.csv,
// spacers.csv and seatposts.csv, and any drafts are kept there in drafts.csv.
data Options { folder: cli.File }

Options is cli.Cli { folder as "FOLDER" }

// Saving a draft is the only thing that writes a file.
claim never uses files except [files.read, save.save_draft]

// How long the program has to finish after a signal such as SIGTERM.
const time_to_stop = 5s

// Takes over the terminal, runs the view until it ends, and then puts the terminal back.
fn run_on_screen(edit app: App, folder: Path) -> ui.Ending {
  (ending, received) = terminal.full_screen(time_to_stop, screen => with ScreenIo = screen.io() {
    ui.run(edit app, (edit current, edit provider) => with ui.View = edit provider {
      view.show(edit current, folder)
    })
  })

  // If a signal stopped the program, it exits by that signal once main has returned.
  if received is some(signal) { Signals.exit_with_signal(signal) }
  ending
}

fn main() -> u8 {
  options = cli.read<Options>("framefit") catch e { return cli.report(e) }
  folder = options.folder.path()
  shop = load.read_workshop(folder) catch e {
    return io.report(1, "framefit: {system.unquoted_line(e.message)}")
  }

  var app = App.new(shop)
  ending = run_on_screen(edit app, folder) catch e {
    return io.report(1, "framefit: can't use the terminal: {e}")
  }

  match ending {
    :quit => 0
    :interrupted => 130  // as a shell reports Ctrl-C
  }
}
