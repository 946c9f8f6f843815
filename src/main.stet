// The mailroom command. README.md describes it.
import cli
import io
import ./rules_file

// Checks a rules file.
data Options { file: cli.File }

Options is cli.Cli { file as "FILE" }

fn main() -> u8 {
  options = cli.read<Options>("mailroom") catch e { return cli.report(e) }
  _ = rules_file.parse(io.read_text(options.file.path())) catch e {
    return io.report(1, "mailroom: {e}")
  }

  0
}
