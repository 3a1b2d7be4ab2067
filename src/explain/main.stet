// Reads saved STUN replies, and explains the behavior of the router that they came through.
must only panic explicitly

import cli
import io
import ./entry
import ./report
import ./saved { Saved }

// Explains a router's behavior from saved STUN requests and replies.
data Options {
  file: cli.FileOrDash?,  // what one socket sent and received, or else standard input
}

Options is cli.Cli { file as "FILE" }

fn main() -> u8 {
  options = cli.read<Options>("explain") catch e { return cli.report(e) }
  var record = Saved.new()
  io.reader_or_stdin(options.file?.path()).each_line(line => record.add_line(line)) catch e {
    return match e {
      entry.BadLine(problem) =>
        io.report(1, "explain: line {record.line_count + 1}: {problem.message}")
      io.Error(reason) => io.report(1, "explain: {reason}")
    }
  }

  io.write_stdout(report.explain(record)) catch e { return io.report(1, "explain: {e}") }

  0
}
