// These tests run the real main on a fake terminal. Time is simulated, so waiting takes no time.
import sockets { FakeSignals }
import system { FakeEnv, FakeLog, FakeStdin, FakeStdout }
import unix { FakeTerminal }
import ./samples

with Env = FakeEnv { vars: Map(), arguments: ["shop"] },
  Fs, Disk, FileInfo, FileControl = samples.example_disk(),
  Log = FakeLog.new(),
  Signals = FakeSignals.new(),
  Stdin = FakeStdin { input: [], stays_open: true },
  Stdout, Console = FakeStdout.new(),
  Terminal = FakeTerminal.new()

test "the frames are listed, q quits, and the terminal is put back" {
  // If the q were lost, the program would rightly keep running.
  run_as_written()
  Stdin.after(1s, "q")
  expect main() == 0 and Terminal.mode is :normal
  expect Stdout.out.contains("Hana's randonneur")
}

test "Ctrl-C isn't a success" {
  run_as_written()
  Stdin.after(1s, "\x03")
  expect main() == 130
}

test "the terminal is put back after SIGTERM" {
  run_as_written()  // If the signal were lost, the program would rightly keep running.
  Signals.after(1s, :term)
  _ = main()
  expect Terminal.mode is :normal and Signals.exit_signal == :term
}

test "it says so if there's no terminal" {
  run_as_written()  // If a file couldn't be read, that would rightly be reported instead.
  Terminal.attached = false
  expect main() == 1 and Log.lines.any(line => line.contains("can't use the terminal"))
}

test "it says so if the workshop can't be read" {
  Fs.files["shop/frames.csv"] = copy "shopping list\neggs\n".bytes
  expect main() == 1 and Log.lines.any(line => line.contains("frames.csv"))
}

test "a drafts.csv that has just a word stops the program, and is left as it was" {
  Fs.files["shop/drafts.csv"] = copy "hello".bytes
  expect main() == 1 and Log.lines.any(line => line.contains("drafts.csv"))
  expect Fs.files["shop/drafts.csv"].utf8() == "hello"
}
