// These tests run the real main on a fake terminal. Time is simulated, so waiting takes no time.
import sockets { FakeSignals }
import system { FakeEnv, FakeLog, FakeStdin, FakeStdout }
import unix { FakeTerminal }
import ./fields { Field }
import ./keyboard { application_down, back_tab, backspace, ctrl_c, delete, down, escape, left, up }

with Env = FakeEnv.new(),
  Log = FakeLog.new(),
  Signals = FakeSignals.new(),
  Stdin = FakeStdin { input: [], stays_open: true },
  Stdout, Console = FakeStdout.new(),
  Terminal = FakeTerminal.new()

test "q prints the request as it stands, and the terminal is put back" {
  // If the q were lost, the program would rightly keep running.
  run_as_written()
  Stdin.after(1s, "21.25\r")
  Stdin.after(2s, "q")
  expect main() == 0 and Terminal.mode is :normal
  expect Stdout.out.contains("EXPOSURE REQUEST") and Stdout.out.contains("r        21.25")
}

test "q prints the fitted request while fitting" {
  run_as_written()
  Stdin.after(1s, "fq")
  expect main() == 0 and Stdout.out.contains("The goals were fitted to the award.")
  expect Stdout.out.contains("Total            2:57:13")
}

test "a request that can't be printed isn't a success" {
  run_as_written()
  Stdin.after(1s, "q")
  Stdout.lost = true
  expect main() == 1 and Log.lines.any(line => line.contains("can't print the request"))
}

test "Ctrl-C isn't a success, and prints no request" {
  run_as_written()
  Stdin.after(1s, ctrl_c)
  expect main() == 130 and not Stdout.out.contains("EXPOSURE REQUEST")
}

test "the terminal is put back after SIGTERM" {
  run_as_written()  // If the signal were lost, the program would rightly keep running.
  Signals.after(1s, :term)
  _ = main()
  expect Terminal.mode is :normal and Signals.exit_signal == :term
  expect not Stdout.out.contains("EXPOSURE REQUEST")
}

test "it says so if there's no terminal" {
  Terminal.attached = false
  expect main() == 1 and Log.lines.any(line => line.contains("can't use the terminal"))
}

test "an operand is refused, and no request is printed" {
  Env.arguments = ["x"]
  expect main() == 2 and not Stdout.out.contains("EXPOSURE REQUEST")
}

// The keys that reach a field from the opening screen.
fn go_to(field: Field) -> Text { keyboard.arrows(App.new().field, field) }

// Sends each burst of keys in one piece, with a pause before the next, and returns the request.
fn printed_after(bursts: [Str]) -> Text {
  run_as_written()
  Stdin.scheduled.clear()  // An earlier run may have quit before its last keys.
  for at, burst in bursts { Stdin.after(2s * (at + 1), burst) }
  Stdin.after(2s * (bursts.size + 1), "q")
  Stdout.out.clear()
  expect main() == 0

  // The screen comes first, and may have shown the request's page.
  output = Stdout.out.utf8_lossy()
  [_, .., request] = output.split_text("EXPOSURE REQUEST").list() else panic("nothing was printed")
  request
}

test "the keys in README.md's example give its request" {
  request = printed_after(["23.2\t", "16\r", up.repeat(5) + left + "2.25", "{up}NGC 1300\t"])
  expect request.starts_with(" for NGC 1300\n") and request.contains("Expose 12 × 64 s")
  expect request.contains("FITS: takes 1:59:33 of the 2:15:00 awarded, with 0:15:27 to spare.")
}

test "an Esc that arrives with the next key cancels a number, and that key begins another" {
  expect printed_after([go_to(:awarded), "2", "{escape}1.5", "\r"])
    .contains("TOO LONG: takes 2:29:33 of the 1:30:00 awarded, which is 0:59:33 over.")
}

test "an Esc that arrives with the next key leaves a page, and that key goes to the form" {
  expect printed_after(["t", "{escape}22", "\r"]).contains("r        22.00")
}

// Where an Esc might be pressed, and the keys that lead there.
table Place  | keys: Text {
  at_rest    | go_to(:awarded)
  in_number  | go_to(:awarded) + "2"
  in_name    | go_to(:name) + "x"
  on_choice  | go_to(:pattern)
  on_request | go_to(:awarded) + "r"
  on_tables  | go_to(:awarded) + "t"
}

type Printable = u8 where ' ' <= it <= '~'

table OtherKey | keys: Str {
  enter        | "\r"
  tab          | "\t"
  back_tab     | back_tab
  escape       | escape
  backspace    | backspace
  delete       | delete
  up           | up
  down         | application_down
  accented     | "é"
}

type NextKey = printable(Printable) | other(OtherKey)

// Types a digit afterward, so that the request shows which page and field the keys led to.
fn expect_as_if_apart(place: Place, keys: Str) {
  finish = ["5\r", escape, down]
  expect printed_after([place.keys, escape + keys] + finish)
    == printed_after([place.keys, escape, keys] + finish)
}

test "anywhere, an Esc that arrives with the next key does what the two do apart" (
  place: Place,
  next: NextKey,
) {
  match next {
    :printable('[' | 'O') => {}  // These begin a key such as an arrow.
    :printable(byte) => expect_as_if_apart(place, "{Char(byte)}")
    :other(key) => expect_as_if_apart(place, key.keys)
  }
}

test "an Esc with keys that could begin a terminal's reply does what they do apart" {
  keys = each("P1", "]1.5", "_G", "P12{backspace.repeat(3)}4", "]1é f", "]1{escape}", "]1r", "]1q ")
  expect_as_if_apart(each(Place.all), keys)
}

test "commands work among keys that could begin a terminal's reply" {
  opening_request = printed_after([])
  expect printed_after([go_to(:moon), "{escape}P1t", escape]) == opening_request
  expect Stdout.out.contains("Zero point")
  expect printed_after([go_to(:moon), "{escape}]1f"]).contains("FITS: takes 2:57:13")
}

test "a form that's out of sight isn't fitted by keys that could begin a terminal's reply" {
  opening_request = printed_after([])
  Terminal.columns = 79
  expect printed_after(["{escape}]1fq", "rf"]) == opening_request
}

test "a terminal's reply isn't typing" {
  reply = each("\x1b]11;rgb:ffff/ffff/ffff\x07", "\x1bP>|xterm\x1b\\")
  expect printed_after([go_to(:awarded), "2", reply, ".5\r"]).contains("of the 2:30:00 awarded")
}
