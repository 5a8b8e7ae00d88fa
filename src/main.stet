// wake FILE
//
// Reads the description of a sculpture, and says how large it is.
import cli
import io
import system
import ./description { Description }

const exit_bad_input: u8 = 2

// Checks the description of a sculpture.
data Options {
  file: cli.FileOrDash,  // the sculpture's description, or - for standard input
}

Options is cli.Cli { file as "FILE" }

type BadInput { message: Text }

fn load(file: cli.FileOrDash) -> Description {
  bytes = io.reader_or_stdin(file.path()).read_all() catch e { fail BadInput { message: "{e}" } }
  text = bytes.utf8() else fail BadInput { message: "the description isn't UTF-8 text" }
  described = description.parse(text) catch e {
    fail BadInput { message: "line {e.number}: {e.message}" }
  }

  if described.sculpture.arms.is_empty() { fail BadInput { message: "the sculpture has no arms" } }
  described
}

fn report_error(exit_code: u8, message: Str) -> u8 {
  io.report(exit_code, "wake: {system.unquoted_line(message)}")
}

fn main() -> u8 {
  options = cli.read<Options>("wake") catch e { return cli.report(e) }
  described = load(options.file) catch e { return report_error(exit_bad_input, e.message) }
  Console.print(described.sculpture.arms.size.with_noun("arm", "arms"))
  0
}
