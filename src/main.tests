// How the program starts and ends. These run main on plain fakes, which show the state that it
// leaves the terminal in. Other tests of the whole program use runs.tests.
import sockets { FakeSignals }
import system { FakeDisk, FakeEnv, FakeLog, FakeStdin, FakeStdout }
import unix { FakeTerminal }
import ./runs { saved_names }
import ./typing { ctrl_c }

with Env = FakeEnv { vars: Map(), arguments: ["vco"] },
  Fs, Disk, FileInfo, FileControl = FakeDisk.new(),
  Log = FakeLog.new(),
  Signals = FakeSignals.new(),
  Stdin = FakeStdin { input: [], stays_open: true },
  Stdout, Console = FakeStdout.new(),
  Terminal = FakeTerminal.new()

fn has_logged(words: Str) -> Bool { Log.lines.any(line => line.contains(words)) }

test "q saves and quits, and the next run carries on" {
  // If the q were lost, the program would rightly keep running.
  run_as_written()
  Stdin.after(1s, "a\rq")
  expect main() == 0 and Terminal.mode is :normal and saved_names() == ["RV1"]
  Stdin.after(1s, "dq")
  expect main() == 0 and saved_names() == ["RV1", "RV2"]
}

test "Ctrl-C saves, but isn't a success" {
  run_as_written()
  Stdin.after(1s, "a\r{ctrl_c}")
  expect main() == 130 and saved_names() == ["RV1"]
}

test "after SIGTERM, the design is saved and the terminal is put back" {
  run_as_written()  // If the signal were lost, the program would rightly keep running.
  Stdin.after(1s, "a\r")
  Signals.after(1100ms, :term)
  _ = main()
  expect Terminal.mode is :normal and Signals.exit_signal == :term and saved_names() == ["RV1"]
}

test "the design is saved if the keyboard goes away" {
  run_as_written()
  Stdin.stays_open = false
  Stdin.after(1s, "a\r")
  expect main() == 130 and saved_names() == ["RV1"]
}

test "a wrong command line is refused" with Env = FakeEnv { vars: Map(), arguments: [] } {
  expect main() == 2
}

test "it says so if there's no terminal" {
  Terminal.attached = false
  expect main() == 1 and has_logged("can't use the terminal")
}
