// qfi, the quick filename index. This file has the command line and the exit codes.
import cli
import io
import system
import time
import ./answers { Answer }
import ./escaping { Escaper }
import ./folder_trees { NoSuchFolder }
import ./index_files { IndexFile }
import ./opening { open_index }
import ./refreshing { Stopped }
import ./requests { Kinds, Request, plain_folder }
import ./saving { Emptied }
import ./searching
import ./unusable
import ./v1/searching as v1_searching

// Finds files by fragments of their own names and of their folders.
type Command =
  // make or update an index, less any --exclude NAME
  | refresh(index: cli.File, folder: cli.File, RefreshOptions)
  | search(index: cli.File, fragments: Fragments, SearchOptions)  // print the best matches

type Fragment = Text where not it.is_empty(), "can't be empty"
type Fragments = List<Fragment> where it.size > 0
type FolderPath = Text where not it.is_empty(), "can't be empty"
type WholeName = Text where not it.is_empty() and not it.has('/'), "can't be empty or have a /"
type Limit = Int where it > 0, "has to be at least 1"

data RefreshOptions {
  keep_going: Bool,  // skip a folder that the drive fails to read, instead of stopping
  rebuild: Bool,     // list every folder and keep nothing of the old index, even if FOLDER is empty
  // leave out each file, link or folder with exactly this name, and all below it
  exclude: List<WholeName>,
}

data SearchOptions {
  limit: Limit = 20,    // the most matches to print
  within: FolderPath?,  // keep only the names below this folder
  files: Bool,          // keep everything but folders
  folders: Bool,        // keep only folders
} where not (files and folders), "--files and --folders can't both be given"

fn SearchOptions.kinds(self) -> Kinds {
  if @files { :files } else if @folders { :folders } else { :all_kinds }
}

Command is cli.Cli
RefreshOptions is cli.Cli { exclude as "--exclude NAME" }
SearchOptions is cli.Cli { limit as "-n --limit", within as "--in FOLDER" }

const exit_incomplete = 1
const exit_no_match = 1
const exit_failed = 2

fn main() -> u8 {
  // An index shows names that its reader may have no right to list, so sharing it is a choice.
  system.private_file_modes()

  command = cli.read<Command>("qfi") catch e { return cli.report(e) }
  match command {
    :refresh(file, folder, options) => refresh(file.path(), folder.path(), options)
    :search(_, _, _) if has_second_in() =>
      cli.report(cli.invalid("qfi", "--in can only be given once"))
    :search(file, fragments, options) => search(file.path(), fragments, options)
  }
}

// `cli.read` keeps just an option's last value, unless it's a List, which the help would invite
// users to repeat. It has refused any other word before `--` that looks like this option.
fn has_second_in() -> Bool {
  words = Env.args()
  end = words.find_where(word => word == "--") else words.size
  words[..end].count(word => word == "--in" or word.starts_with("--in=")) > 1
}

fn refresh(index_path: Path, folder: Path, options: RefreshOptions) -> u8 {
  RefreshOptions { keep_going, rebuild, exclude } = options
  excluded = Frozen.of(Set.of(exclude.map(name => system.raw_name_bytes(name))))
  wanted = refreshing.Options { excluded, keeps_going: keep_going, rebuilds: rebuild }
  is_complete = refreshing.refresh(index_path, folder, wanted) catch e {
    return match e {
      io.Error(error) => io.report(exit_failed, "qfi: {error}")
      unusable.Unusable(problem) => report_unusable(index_path, problem)
      Stopped(stopped) => report_failure(stopped.message())
      Emptied(emptied) => report_failure(emptied.message())
    }
  }

  if is_complete { 0 } else { exit_incomplete }
}

fn search(index_path: Path, fragments: Fragments, options: SearchOptions) -> u8 {
  claim never uses files except [files.read]

  // It opens only the index. `real_path` is for asking where the current folder is.
  claim never uses files except [
    open_index,
    IndexFile.read,
    IndexFile.check_same_index,
    io.real_path,
  ]
  claim before open_index(opened) { identical(opened, index_path) }

  {
    wanted = fragments.map(fragment => system.raw_name_bytes(fragment))
    folder = options.within.map(path => absolute_folder(path))
    request = Request(wanted.map(fragment => fragment[..]), options.limit, options.kinds(), folder)
    answer = match open_index(index_path) {
      :current(opened) => searching.search(opened, request)
      :v1(opened) => v1_searching.search(opened, request)
    }

    print_answer(answer)
    if answer.total > 0 { 0 } else { exit_no_match }
  } catch e {
    match e {
      io.Error(error) => io.report(exit_failed, "qfi: {error}")
      unusable.Unusable(problem) => report_unusable(index_path, problem)
      NoSuchFolder(missing) => report_failure(missing.message())
    }
  }
}

// The system is only asked where the current folder is, and nothing about `path`.
fn absolute_folder(path: Str) -> List<u8> {
  whole: Text = if path.starts_with("/") { path } else { "{io.real_path(".")}/{path}" }
  plain_folder(system.raw_name_bytes(whole))
}

fn print_answer(answer: Answer) {
  var escaper = Escaper(), times = Map<Int, Text>(), line = List<u8>()
  io.with_stdout(add => answer.each_path((path, confirmed_at) => {
    line.clear()
    line.extend(times.get_or_insert_by(confirmed_at.seconds(), () => format_time(confirmed_at)))
    line.push('\t')
    line.extend(escaper.escape(path))
    line.push('\n')
    add(line)
  }))

  if answer.total == 0 {
    io.print_error("qfi: no name matched as of {format_time(answer.as_of)}")
  } else if answer.hits.size < answer.total {
    io.print_error("qfi: showing {answer.hits.size} of {answer.total} matches (-n shows more)")
  }

  if answer.skipped_count > 0 {
    skipped = answer.skipped_count.with_noun("folder", "folders")
    io.print_error("qfi: the last refresh skipped {skipped}, so names may be missing")
  }
}

// It rounds down to a second, so that it doesn't overstate how fresh a result is.
fn format_time(moment: Moment) -> Text { time.Timestamp.of(moment).format_fixed(0) }

fn report_failure(message: Str) -> u8 {
  io.print_error("qfi: {message}")
  exit_failed
}

fn report_unusable(index_path: Path, problem: unusable.Unusable) -> u8 {
  io.report(exit_failed, "qfi: {index_path}: {problem.message}")
}
