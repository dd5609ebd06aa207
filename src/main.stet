import cli
import io
import system
import ./block

// Reconnects a neighborhood's buildings to a generator.
data Options {
  block: cli.File,  // a CSV file that lists the buildings
}

Options is cli.Cli { block as "BLOCK" }

fn report(exit_code: u8, message: Str) -> u8 {
  io.report(exit_code, "bring-back: {system.unquoted_line(message)}")
}

fn main() -> u8 {
  options = cli.read<Options>("bring-back") catch e { return cli.report(e) }
  text = io.read_text(options.block.path()) catch e { return report(2, "{e}") }
  listed = block.parse(text) catch e { return report(2, e.reason) }
  Console.print(listed.buildings.size.with_noun("building", "buildings"))
  0
}
