// These tests run the real main on a fake terminal. Time is simulated, so waiting takes no time.
import sockets { FakeSignals }
import system { FakeDisk, FakeEnv, FakeLog, FakeStdin, FakeStdout }
import tasks
import unix { FakeTerminal }
import extra/tui
import ./helpers/logs { Record, at }
import ./helpers/yards

fn yard_disk() -> FakeDisk {
  var disk = FakeDisk.new()
  disk.files["yard"] = copy yards.one_belt.bytes
  disk.files["log"] = copy "1970-01-01 00:00:00,A,123\n1970-01-01 00:01:00,A,123\n".bytes
  disk
}

with Env = FakeEnv { vars: Map(), arguments: ["yard", "log"] },
  Fs, Disk, FileInfo, FileControl = yard_disk(),
  Log = FakeLog.new(),
  Signals = FakeSignals.new(),
  Stdin = FakeStdin { input: [], stays_open: true },
  Stdout, Console = FakeStdout.new(),
  Terminal = FakeTerminal.new()

fn screen_after(wait: Duration) -> Text {
  _ = tasks.sleep(wait)
  var screen = tui.Pane.new(80, 24, 0)
  _ = screen.push(Stdout.out)
  screen.frame(0).text()
}

test "the screen keeps up with a logger that writes, stalls and loses its file" {
  run_as_written()  // If the q were lost, the program would rightly keep running.
  Stdin.after(10m, "q")
  _ = tasks.all(
    () => { expect main() == 0 },
    () => {
      expect screen_after(2s).contains("123.0 t/h")
      io.append_lines("log", "1970-01-01 00:02:00,A,123\n")
      expect screen_after(2s).contains("00:02:00 latest")
      expect screen_after(3m).contains("Nothing new in the log for 3 min")
      io.remove("log")
      expect screen_after(2s).contains("Can't read the log")
      io.save("log", "1970-01-01 07:00:00,A,50\n")
      expect screen_after(2s).contains("07:00:00 latest") and not screen_after(0s).contains("✗")
    },
  )
  expect Terminal.mode is :normal
}

// The screen after the logger has added a line in each of so many minutes.
fn screen_after_lines(minutes: Int, line: fn(Int) -> Text) -> Text {
  run_as_written()
  Stdin.after(1m * minutes + 1m, "q")
  (_, screen) = tasks.all(
    () => { expect main() == 0 },
    () => {
      for minute in 0..minutes {
        _ = tasks.sleep(1m)
        io.append_lines("log", "{line(minute)}\n")
      }

      screen_after(2s)
    },
  )
  screen
}

test "old figures aren't passed off as the latest while the logger writes only errors" {
  screen = screen_after_lines(5, minute => "1970-01-01 00:0{minute + 2}:00,A,ERR")
  expect screen.contains("Nothing new in the log for 5 min")
}

test "whatever the logger writes, either the screen moves on or it says that it hasn't" {
  line = each(
    "",
    "time,scale,t/h",
    "1970-01-01 00:0N:00,A,50",
    "1970-01-01 00:0N:00,B,50",
    "1970-01-01 00:0N:00;A;50",
    "1970-01-01 00:01:00,A,N",
    "1970-01-01 00:00:00,A,123",
    "2999-01-01 00:0N:00,A,50",
  )
  screen = screen_after_lines(3, minute => line.replace("N", "{minute + 2}"))
  expect screen.contains("00:04:00 latest") != screen.contains("Nothing new in the log for 3 min")
}

test "a quiet log is only pointed out while the screen follows it" {
  site = yard_file.parse(yards.one_belt)
  io.save("yard", "{yards.one_belt}\ntimeout 2s")
  io.save("log", logs.text(logs.chosen_records(site, 120, (_, _) => 100.0)))
  run_as_written()
  Stdin.after(5500ms, "b")
  Stdin.after(11s, "l")
  Stdin.after(17s, "q")
  _ = tasks.all(
    () => { expect main() == 0 },
    () => {
      expect screen_after(5s).contains("Nothing new in the log for 0 min")
      paused = screen_after(5500ms)
      expect paused.contains("06:00:00 paused") and not paused.contains("Nothing new")
      expect screen_after(5500ms).contains("Nothing new in the log for 0 min")
    },
  )
}

test "a corrected log of the same length is taken in within ten seconds" {
  (is_moved, is_added_to) = (each(true, false), each(false, true))
  all = logs.steady_records(at(9))
  wrong = all.map(record => {
    is_wrong = record.scale == "S1" and at(7) <= record.second < at(8)
    Record { ..record, tons: if is_wrong { 999.9 } else { record.tons } }
  })

  io.save("yard", simulation.example_text)
  io.save("log", logs.text(wrong))
  run_as_written()
  Stdin.after(1s, "4")
  Stdin.after(15s, "q")
  _ = tasks.all(
    () => { expect main() == 0 },
    () => {
      expect screen_after(2500ms).contains("565 t + 51 min unknown")
      mended = logs.text(all)
      if is_moved { io.save("log", mended) } else { io.open_to_write("log").write_at(0, mended) }
      if is_added_to { io.append_lines("log", "2027-01-04 09:00:10,S1,199.000\n") }
      screen = screen_after(10s)
      expect screen.contains("rubble      60{if is_added_to { 1 } else { 0 }} t  ")
      expect screen.contains("spoil        60 t") and not screen.contains("set aside")
    },
  )
}

test "the demo replays by itself" {
  run_as_written()
  Env.arguments = ["--demo"]
  Stdin.after(1s, "q")
  _ = tasks.all(
    () => { expect main() == 0 },
    () => { expect screen_after(500ms).contains("07:00:30 replay") },
  )
}

test "the demo's log can be printed" {
  Env.arguments = ["--demo-log"]
  expect main() == 0 and Stdout.out == demo.log_text()
}

test "Ctrl-C isn't a success" {
  run_as_written()
  Stdin.after(1s, "\x03")
  expect main() == 130
}

test "the terminal is put back after SIGTERM" {
  run_as_written()
  Signals.after(1s, :term)
  _ = main()
  expect Terminal.mode is :normal and Signals.exit_signal == :term
}

test "it says why it can't start" {
  message = each("can't use the terminal", "can't read the yard", "can't read the log", "line 1: ")
  match message {
    "can't use the terminal" => Terminal.attached = false
    "can't read the yard" => io.remove("yard")
    "can't read the log" => io.remove("log")
    else => io.save("yard", "belt")
  }

  expect main() == 1 and Log.lines.any(line => line.contains(message))
}

test "a yard needs a log" {
  Env.arguments = ["yard"]
  expect main() == 2
}

test "it takes a yard and a log, or one of the demo's options" {
  match each(0..3) {
    0 => Env.arguments = []
    1 => Env.arguments = ["--demo", "--demo-log"]
    else => Env.arguments = ["--demo", "yard", "log"]
  }

  expect main() == 2 and Stdout.out.is_empty()
  expect Log.lines.any(line => line.contains("give a YARD and a LOG, or try --demo"))
}
