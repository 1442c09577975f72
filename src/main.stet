// provenance [--cutoff DATE] [--without ID]... [DOSSIER]
import cli
import io
import system
import ./dates { Date }
import ./dossier { Dossier }
import ./report

// Prints an object's documented history from a dossier, or from standard input if none is named.
data Options {
  file: cli.File?,
  cutoff: Text?,             // say whether it was abroad before DATE
  without: List<Text> = [],  // set the document ID aside
}

Options is cli.Cli {
  file as "DOSSIER", cutoff as "--cutoff DATE", without as "--without ID"
}

fn parse_cutoff(text: Str) -> Date {
  Date.parse(text) else fail cli.invalid(
    "provenance",
    "--cutoff has to be a single date (1970, 1970-11, 1970-11-14)",
  )
}

fn main() -> u8 {
  options = cli.read<Options>("provenance") catch e { return cli.report(e) }
  cutoff = options.cutoff.map(text => parse_cutoff(text)) catch e { return cli.report(e) }
  input = io.reader_or_stdin(options.file?.path()).read_all() catch e {
    return io.report(2, "provenance: {e}")
  }

  var parsed = Dossier.parse(input) catch e {
    return io.report(1, "provenance: line {e.line_number}: {system.unquoted_line(e.message)}")
  }

  parsed.set_aside(options.without) catch e {
    return io.report(1, "provenance: --without: there's no document '{system.unquoted_line(e.id)}'")
  }

  if cutoff is not none and parsed.origins.is_empty() {
    return io.report(1, "provenance: --cutoff needs an 'origin: COUNTRY' line in the dossier")
  }

  io.with_stdout(add => add(report.write(parsed, cutoff))) catch e {
    return io.report(3, "provenance: the output is incomplete: {e}")
  }

  0
}
