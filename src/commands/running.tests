// Runs qfi's commands in a scene, and describes what they should print.
import server/scenarios { CommandResult, run_command }

pub fn run_refresh() -> CommandResult { run_command("refresh index share") }

pub const rebuild = "refresh index share --rebuild"

pub fn run_search(arguments: Str) -> CommandResult { run_command("search index {arguments}") }

// Returns the paths below the share that a search prints.
pub fn found_by(arguments: Str, index: Str = "index") -> List<Text> {
  lines = run_command("search {index} {arguments}").stdout.lines()
  lines.map(line => Text(line.cut_text("/here/share/").1 else line))
}

pub fn found(fragment: Str, index: Str = "index") -> List<Text> { found_by("'{fragment}'", index) }

pub fn printed(text: Str) -> CommandResult { CommandResult { stdout: text } }

pub fn failed(message: Str) -> CommandResult {
  CommandResult { exit_code: 2, stderr: "qfi: {message}\n" }
}

pub const no_match = CommandResult {
  exit_code: 1,
  stderr: "qfi: no name matched as of 2027-03-01T09:01:00Z\n",
}

pub const damaged = failed("index: the index is damaged")

pub fn no_such_folder(path: Str) -> CommandResult { failed("{path}: the index has no such folder") }
