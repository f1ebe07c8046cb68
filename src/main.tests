// These tests run the real main on a fake terminal. Time is simulated, so waiting takes no time.
import sockets { FakeSignals }
import system { FakeEnv, FakeLog, FakeStdin, FakeStdout }
import unix { FakeTerminal }

with Env = FakeEnv.new(),
  Log = FakeLog.new(),
  Signals = FakeSignals.new(),
  Stdin = FakeStdin { input: [], stays_open: true },
  Stdout, Console = FakeStdout.new(),
  Terminal = FakeTerminal.new()

test "q prints the request as it stands, and the terminal is put back" {
  // If the q were lost, the program would rightly keep running.
  run_as_written()
  Stdin.after(1s, "21.25\r")
  Stdin.after(2s, "q")
  expect main() == 0 and Terminal.mode is :normal
  expect Stdout.out.contains("EXPOSURE REQUEST") and Stdout.out.contains("r        21.25")
}

test "q prints the fitted request while fitting" {
  run_as_written()
  Stdin.after(1s, "fq")
  expect main() == 0 and Stdout.out.contains("The goals were fitted to the award.")
  expect Stdout.out.contains("Total            2:57:13")
}

test "a request that can't be printed isn't a success" {
  run_as_written()
  Stdin.after(1s, "q")
  Stdout.lost = true
  expect main() == 1 and Log.lines.any(line => line.contains("can't print the request"))
}

test "Ctrl-C isn't a success, and prints no request" {
  run_as_written()
  Stdin.after(1s, "\x03")
  expect main() == 130 and not Stdout.out.contains("EXPOSURE REQUEST")
}

test "the terminal is put back after SIGTERM" {
  run_as_written()  // If the signal were lost, the program would rightly keep running.
  Signals.after(1s, :term)
  _ = main()
  expect Terminal.mode is :normal and Signals.exit_signal == :term
  expect not Stdout.out.contains("EXPOSURE REQUEST")
}

test "it says so if there's no terminal" {
  Terminal.attached = false
  expect main() == 1 and Log.lines.any(line => line.contains("can't use the terminal"))
}

// The cursor starts on the target's magnitude in r.
const to_awarded: Text = "\x1b[A".repeat(5) + "\x1b[D"

// Sends each burst of keys in one piece, with a pause before the next, and returns the request.
fn printed_after(bursts: [Str]) -> Text {
  run_as_written()
  for at, burst in bursts { Stdin.after(2s * (at + 1), burst) }
  Stdin.after(2s * (bursts.size + 1), "q")
  Stdout.out.clear()
  expect main() == 0
  Stdout.out.utf8_lossy().cut_text("EXPOSURE REQUEST").1 else panic("no request was printed")
}

test "an Esc that arrives with the next key cancels a number, and that key begins another" {
  expect printed_after([to_awarded, "2", "\x1b1.5", "\r"])
    .contains("TOO LONG: takes 2:29:33 of the 1:30:00 awarded, which is 0:59:33 over.")
}

test "an Esc that arrives with the next key leaves a page, and that key goes to the form" {
  expect printed_after(["t", "\x1b22", "\r"]).contains("r        22.00")
}
