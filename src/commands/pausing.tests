// Makes something happen at each point in a command's work.
import sim
import server/scenarios { CommandResult, run_command }
import ./disk { has_whole_temporary_file }

// Calls `check` once for each of a command's file operations, having paused the command just before
// it to run `meanwhile`. It's told whether a refresh had already written all of a new file.
pub fn at_each_pause(
  command: Str,
  with_scene: fn(fn()),
  meanwhile: concurrent fn(),
  check: fn(CommandResult, Bool),
) {
  var operation = 0, is_over = false
  while not is_over {
    operation += 1
    with_scene(() => {
      (result, pause) = sim.pause_at_file_operation(
        operation,
        1h,
        () => run_command(command),
        _ => {
          was_written = has_whole_temporary_file()
          meanwhile()
          was_written
        },
      )

      if pause is some(was_written) { check(result, was_written) } else { is_over = true }
    })
  }
}
