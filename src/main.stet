// sameday plan FOLDER
//
// Stages a comic chapter with many storefronts for one release moment. README.md describes the
// release's folder.
import cli
import io
import settings
import system
import ./pages
import ./plan { Plan }
import ./report

// Releases a chapter in many storefronts at one moment.
data Options { command: Command }

type Command =
  | plan(folder: cli.File)  // show each store's deadlines

Options is cli.Cli { command as "COMMAND" }

fn Command.folder(self) -> Path {
  match self {
    :plan(folder) => folder.path()
  }
}

data CannotStart { message: Text }

fn load_plan() -> Plan {
  plan = settings.load(() => {
    folder = cli.given<Options>().command.folder()
    settings.read_json<Plan>("{folder}/release.json")
  }) catch e {
    fail CannotStart { message: "{e}" }
  }

  if plan.problem() is some(problem) { fail CannotStart { message: "release.json: {problem}" } }
  plan
}

fn show_plan(folder: Path, plan: Plan) -> u8 {
  Console.print(report.timeline(plan, Clock.now()).trim_end())
  for edition in plan.editions {
    _ = pages.page_list(folder, edition) catch e {
      Log.line("sameday: {edition.language} isn't ready: {system.unquoted_line(e.text())}")
    }
  }

  0
}

fn main() -> u8 {
  options = cli.read<Options>("sameday") catch e { return cli.report(e) }
  plan = load_plan() catch e {
    return io.report(2, "sameday: {system.unquoted_line(e.message)}")
  }

  show_plan(options.command.folder(), plan)
}
