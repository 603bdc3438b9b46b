// The commands and their options. The comments here are the text of --help.
import cli

// Releases a chapter in many storefronts at one moment.
pub data Options { command: Command }

pub type Command =
  | plan(folder: cli.File)  // show each store's deadlines
  | run(folder: cli.File)  // get the chapter reviewed, and then schedule or postpone it
  | amend(folder: cli.File)  // bring a release that's going ahead up to date
  | withdraw(folder: cli.File, Withdraw)  // postpone a release that was scheduled

pub data Withdraw is cli.Cli {
  force: Bool,  // even if some stores are past their cutoff
}

pub Options is cli.Cli { command as "COMMAND" }

pub fn Command.folder(self) -> Path {
  match self {
    :plan(folder) | :run(folder) | :amend(folder) | :withdraw(folder, _) => folder.path()
  }
}
