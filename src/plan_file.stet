// Reads release.json from the folder that the command line names.
import cli
import settings
import ./command_line { Options }
import ./plan { Plan }

pub data Unusable { message: Text }

pub fn load() -> Plan {
  plan = settings.load(() => {
    folder = cli.given<Options>().command.folder()
    settings.read_json<Plan>("{folder}/release.json")
  }) catch e {
    fail Unusable { message: "{e}" }
  }

  if plan.problem() is some(problem) { fail Unusable { message: "release.json: {problem}" } }
  plan
}

// A reading of the file has given exactly this plan.
pub spec fn was_found(plan: Plan) -> Bool {
  any load() returned latest { latest == plan }
}
