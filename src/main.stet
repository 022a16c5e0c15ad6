// rubble YARD LOG
//
// Shows a crushing yard's balanced flows on the terminal, and follows the scales' log as it grows.
import cli
import io
import screen_io { ScreenIo }
import system
import terminal
import extra/term_ui as ui
import ./demo
import ./log_follower { Follower }
import ./scale_log { ScaleLog }
import ./simulation
import ./timeline { Timeline }
import ./view { App }
import ./yard_file

// Shows where the rubble goes. YARD describes the belts, and LOG is the belt scales' log.
data Options {
  yard: cli.File?,
  log: cli.File?,
  demo: Bool,      // replay a made-up morning at the example yard
  demo_log: Bool,  // print the demo's log
}

Options is cli.Cli { yard as "YARD", log as "LOG" }

// How long the program has to finish after a signal such as SIGTERM.
const time_to_stop = 5s
const poll_interval = 1s

type Failure { message: LogLine }

// Takes over the terminal, runs the view until it ends, and returns the exit code.
fn run_on_screen(show: fn(edit ui.ViewProvider)) -> u8 {
  (ending, received) = terminal.full_screen(time_to_stop, screen => with ScreenIo = screen.io() {
    ui.run_without_undo(view: show)
  }) catch e {
    fail Failure { message: "can't use the terminal: {e}" }
  }

  // If a signal stopped the program, it exits by that signal once main has returned.
  if received is some(signal) { Signals.exit_with_signal(signal) }
  match ending {
    :quit => 0
    :interrupted => 130  // as a shell reports Ctrl-C
  }
}

fn play_demo() -> u8 {
  site = simulation.example_yard()
  var app = App { timeline: Timeline.new(site, simulation.read_log(site, demo.log_text())) }
  app.timeline.replay_from(demo.opening_second)
  run_on_screen((edit provider) => with ui.View = edit provider { view.show(edit app) })
}

fn watch(yard_path: Path, log_path: Path) -> u8 {
  description = io.read_text(yard_path) catch e {
    fail Failure { message: "can't read the yard: {e}" }
  }

  site = yard_file.parse(description) catch mistake {
    fail Failure { message: "in the yard's description, {system.unquoted_line(mistake.message)}" }
  }

  var follower = Follower.new(), log = ScaleLog.new(site)
  _ = follower.catch_up(log_path, edit log, Clock.now()) catch e {
    fail Failure { message: "can't read the log: {e}" }
  }

  var app = App { timeline: Timeline.new(site, log) }, changed_at = Clock.monotonic()
  run_on_screen((edit provider) => with ui.View = edit provider {
    if ui.every("poll", poll_interval) { poll(log_path, edit follower, edit changed_at, edit app) }
    view.show(edit app)
  })
}

fn poll(path: Path, edit follower: Follower, edit changed_at: MonotonicTime, edit app: App) {
  reached = app.timeline.log.latest()
  app.timeline.update_log((edit log) => follower.catch_up(path, edit log, Clock.now())) catch e {
    app.log_trouble = "Can't read the log: {e}"
    return
  }

  // Lines that are damaged or repeated leave the figures as old as they were.
  if app.timeline.log.latest() != reached { changed_at = Clock.monotonic() }
  quiet_seconds = (Clock.monotonic() - changed_at).seconds()
  is_stale = app.timeline.mode is :following and quiet_seconds > app.timeline.site.timeout_seconds
  app.log_trouble = if is_stale {
    "Nothing new in the log for {quiet_seconds / 60} min"
  } else {
    none
  }
}

fn run(options: Options) -> u8 {
  match (options.yard, options.log, options.demo, options.demo_log) {
    (some(yard), some(log), false, false) => watch(yard.path(), log.path())
    (none, none, true, false) => play_demo()
    (none, none, false, true) => {
      Console.print(demo.log_text().trim_end())
      0
    }
    else => cli.report(cli.invalid("rubble", "give a YARD and a LOG, or try --demo"))
  }
}

fn main() -> u8 {
  options = cli.read<Options>("rubble") catch e { return cli.report(e) }
  run(options) catch failure { io.report(1, "rubble: {failure.message}") }
}
