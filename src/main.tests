// These tests run the real main on a fake terminal. Time is simulated, so waiting takes no time.
import sockets { FakeSignals }
import system { FakeEnv, FakeLog, FakeStdin, FakeStdout }
import unix { FakeTerminal }
import /test/keys { ctrl_c, ctrl_q, page_down, page_up }

with Env = FakeEnv.new(),
  Log = FakeLog.new(),
  Signals = FakeSignals.new(),
  Stdin = FakeStdin { input: [], stays_open: true },
  Stdout, Console = FakeStdout.new(),
  Terminal = FakeTerminal.new()

test "Ctrl-Q quits, and the terminal is put back" {
  // If the key were lost, the program would rightly keep running.
  run_as_written()
  Stdin.after(1s, "a")
  Stdin.after(2s, ctrl_q)
  expect main() == 0 and Terminal.mode is :normal
  expect Stdout.out.contains("Wriggle")
}

test "Ctrl-C isn't a success" {
  run_as_written()
  Stdin.after(1s, ctrl_c)
  expect main() == 130
}

test "the terminal is put back after SIGTERM" {
  run_as_written()  // If the signal were lost, the program would rightly keep running.
  Signals.after(1s, :term)
  _ = main()
  expect Terminal.mode is :normal and Signals.exit_signal == :term
}

test "it says so if there's no terminal" {
  Terminal.attached = false
  expect main() == 1 and Log.lines.any(line => line.contains("can't use the terminal"))
}

test "with no home folder, it starts in the garden that's asked for, and says how to come back" {
  run_as_written()
  Env.arguments = ["4"]
  Stdin.after(1s, "{page_down}{ctrl_q}")
  expect main() == 0 and Stdout.out.ends_with("To come back to this garden, run: wriggle 5\n")
  expect Stdout.out.contains("Not saved")
}

test "leaving from the first garden says nothing of coming back" {
  run_as_written()
  Env.arguments = ["2"]
  Stdin.after(1s, "{page_up}{ctrl_q}")
  expect main() == 0 and not Stdout.out.contains("To come back")
}

test "a garden's number is a whole number from 1" {
  Env.arguments = [each("0", "-3", "two", "9223372036854775808")]
  expect main() == 2 and Stdout.out.is_empty()
}
