// The two ways to print, which differ in whether lost output fails the command.
import io

// For a command that has nothing to give but its output.
pub fn print_or_fail(text: Str) { io.with_stdout(add => add(text)) }

// For a command whose work is done, even if nobody hears of it. Returns whether the text got out.
pub fn print_or_warn(text: Str) -> Bool {
  claim if result { io.write_stdout returned _ }

  io.write_stdout(text) catch e {
    Log.line("logmend: the report was lost: {e}")
    return false
  }

  true
}
