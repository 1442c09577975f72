// provenance [DOSSIER]
import cli
import io
import system
import ./dossier { Dossier }
import ./report

// Prints an object's documented history from a dossier, or from standard input if none is named.
data Options { file: cli.File? }

Options is cli.Cli { file as "DOSSIER" }

fn main() -> u8 {
  options = cli.read<Options>("provenance") catch e { return cli.report(e) }
  input = io.reader_or_stdin(options.file?.path()).read_all() catch e {
    return io.report(2, "provenance: {e}")
  }

  parsed = Dossier.parse(input) catch e {
    return io.report(1, "provenance: line {e.line_number}: {system.unquoted_line(e.message)}")
  }

  io.with_stdout(add => add(report.write(parsed))) catch e {
    return io.report(3, "provenance: the output is incomplete: {e}")
  }

  0
}
