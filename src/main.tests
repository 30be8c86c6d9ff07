// These tests run the real main on a fake terminal. Time is simulated, so waiting takes no time.
import sockets { FakeSignals }
import system { FakeDisk, FakeEnv, FakeLog, FakeStdin, FakeStdout }
import tasks
import unix { FakeTerminal }

with Env = FakeEnv { vars: Map(), arguments: ["saves"] },
  Fs, Disk, FileInfo, FileControl = FakeDisk.new(),
  Log = FakeLog.new(),
  Signals = FakeSignals.new(),
  Stdin = FakeStdin { input: [], stays_open: true },
  Stdout, Console = FakeStdout.new(),
  Terminal = FakeTerminal.new()

test "q quits, and the terminal is put back" {
  // If the q were lost, the program would rightly keep running.
  run_as_written()
  Stdin.after(1s, "+")
  Stdin.after(2s, "q")
  expect main() == 0 and Terminal.mode is :normal
  expect Stdout.out.contains("HANGAR")
}

test "Ctrl-C isn't a success" {
  run_as_written()
  Stdin.after(1s, "\x03")
  expect main() == 130
}

test "the terminal is put back after SIGTERM" {
  run_as_written()  // If the signal were lost, the program would rightly keep running.
  Signals.after(1s, :term)
  _ = main()
  expect Terminal.mode is :normal and Signals.exit_signal == :term
}

test "it says so if there's no terminal" {
  Terminal.attached = false
  expect main() == 1 and Log.lines.any(line => line.contains("can't use the terminal"))
}

fn kept_tick() -> Int? { Shelf { folder: "saves" }.resume().voyage?.tick }

test "a voyage is kept at a quit or a signal, and resumes paused" {
  run_as_written()
  Stdin.after(1s, "\r")
  if each(true, false) { Stdin.after(3100ms, "q") } else { Signals.after(3100ms, :term) }
  _ = main()
  expect kept_tick() == 8

  Stdin.after(5s, "q")
  expect main() == 0 and Stdout.out.contains("PAUSED") and kept_tick() == 8
}

test "the game is kept as it's played, in case it never gets to quit" {
  run_as_written()
  Stdin.after(1s, "\r")
  Stdin.after(20s, "q")
  (_, tick) = tasks.all(
    () => main(),
    () => {
      _ = tasks.sleep(16s)
      kept_tick()
    },
  )

  expect tick is some(kept) and kept >= 14 * 4 - 1
}

test "a damaged game is left alone" {
  run_as_written()
  Fs.files["saves/game"] = copy "a shopping list".bytes
  expect main() == 1 and Fs.files["saves/game"] == "a shopping list"
  expect Log.lines.any(line => line.contains("To start afresh"))
}

test "a second game can't use the same saves" {
  run_as_written()
  io.make_folders("saves")
  _first = io.lock("saves/")
  expect main() == 1 and Log.lines.any(line => line.contains("another game is running"))
}

test "it says so if the game can't be saved" {
  run_as_written()
  io.make_folders("saves")
  Fs.free_bytes = 0
  Stdin.after(16s, "q")
  expect main() == 1 and Stdout.out.contains("Can't autosave")
  expect Log.lines.any(line => line.contains("can't save the game"))
}

test "an autosave that fails is told of once the answer to a key has had its four seconds" {
  run_as_written()
  io.make_folders("saves")
  Fs.free_bytes = 0
  Stdin.after(14s, "\r f")
  (quit_at, is_told) = each((17900ms, false), (18100ms, true))
  Stdin.after(quit_at, "q")
  expect main() == 1 and Stdout.out.contains("No fire is waiting")
  expect Stdout.out.contains("autosave") == is_told
}
