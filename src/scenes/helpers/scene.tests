// Runs the real main on a simulated machine that has the sample release.
import io
import time
import server/scenarios { CommandResult, HostProcess, run_command, start_command, wait }
import /src/main
import ./sample { write_release }

pub fn with_release(story: fn()) {
  scenarios.run(main.main, autostart: false, () => {
    write_release()
    story()
  })
}

// The sample release, which has gone ahead at 09:30 with every store.
pub fn with_release_out(story: fn()) {
  with_release(() => {
    expect run_command("run ch").exit_code == 0
    story()
  })
}

pub const everything: List<Text> = [
  "en at inkwell", "en at panels", "fr at inkwell", "ja at hondana",
]

pub const all_but_panels: List<Text> = ["en at inkwell", "fr at inkwell", "ja at hondana"]

pub fn on_disk(change: fn() fails io.Error) {
  scenarios.main_host().run_function(() => change() catch e { panic("{e}") })
}

// ## Time

// The hour and minute in UTC.
pub fn time_now() -> Text { time.format(Clock.now())[11..16] }

pub fn moment_of(time_of_day: Str) -> Moment {
  time.parse("2027-03-01T{time_of_day}Z") else panic("it's a time of day")
}

pub fn wait_until(time_of_day: Str) { wait(moment_of(time_of_day) - Clock.now()) }

// ja and en each have an approval by the poll at 20 minutes, while inkwell is still reviewing.
pub fn wait_for_required_approvals() { wait(21m) }

// The last approval is heard by the poll at 30 minutes, and the orders then go out.
pub const time_to_orders = 31m

pub fn wait_for_orders() { wait(time_to_orders) }

// ## Commands

pub fn finish(process: HostProcess) -> CommandResult {
  exit_code = process.wait_for_exit(6h) else panic("the command ends")
  CommandResult { exit_code, stdout: process.stdout(), stderr: process.stderr() }
}

pub type Stop = kill | interrupt

// Runs the command, and stops it if it takes too long.
pub fn run_for(command: Str, patience: Duration, stop: Stop) -> CommandResult {
  process = start_command(command)
  if process.wait_for_exit(patience) is none {
    process.signal(if stop is :kill { :kill } else { :int })
  }

  run = finish(process)
  wait(2s)  // A store may act on a call after it has answered.
  run
}

// Leaves every listing approved, so that a simulation spends its faults on what follows.
pub fn finish_reviews() {
  process = start_command("run ch")
  wait(1m)
  process.signal(:kill)
  wait(30m)
}

// ## Generated values

pub type Language = ja | en | fr
pub type StoreIndex = Int where 0 <= it < 3
pub type Minutes = Int where 0 <= it < 30  // The reviews take half an hour.
pub type Tenths = Int where 0 <= it <= 600
pub type Patience = Int where 0 <= it <= 70  // In minutes.
