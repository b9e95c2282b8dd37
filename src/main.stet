// qfi, the quick filename index. This file has the command line and the exit codes.
import cli
import io
import system
import ./records { Unusable }
import ./refreshing { UnreadableTop }

// Finds files by a fragment of their names.
type Command =
  | refresh(index: cli.File, folder: cli.File)  // make an index of a folder, or bring it up to date

Command is cli.Cli

const exit_incomplete = 1
const exit_failed = 2

fn main() -> u8 {
  // An index shows names that its reader may have no right to list, so sharing it is a choice.
  system.private_file_modes()

  command = cli.read<Command>("qfi") catch e { return cli.report(e) }
  match command {
    :refresh(index, folder) => refresh(index.path(), folder.path())
  }
}

fn refresh(index: Path, folder: Path) -> u8 {
  is_complete = refreshing.refresh(index, folder) catch e {
    return match e {
      io.Error(error) => io.report(exit_failed, "qfi: {error}")
      Unusable(problem) => report_unusable(index, problem)
      UnreadableTop(unreadable) => {
        io.print_error("qfi: {refreshing.describe(unreadable.top, unreadable.obstacle)}")
        exit_failed
      }
    }
  }

  if is_complete { 0 } else { exit_incomplete }
}

fn report_unusable(index: Path, problem: Unusable) -> u8 {
  io.report(exit_failed, "qfi: {index}: {problem.message}")
}
