// Reads saved STUN replies, and explains the behavior of the router that they came through.
must only panic explicitly

import cli
import io
import ./conflicts
import ./entry
import ./report
import ./saved { Saved }

// Explains a router's behavior from saved STUN requests and replies.
data Options {
  file: cli.FileOrDash?,  // what one socket sent and received, or else standard input
}

Options is cli.Cli { file as "FILE" }

spec fn lines_read() -> List<List<u8>> {
  io.Reader.read_line.calls.filter_map(call => call.result else none)
}

// A line at a time, since the file may have all the other traffic of a call too.
fn add_lines(edit record: Saved, take input: io.Reader) {
  // Each line that's read is added, in order, up to the end of the input.
  claim if succeeds {
    record.lines == old record.lines + lines_read() and last io.Reader.read_line returned none
  }

  claim fails == (io.Reader.read_line failed _ or Saved.add_line failed _)

  while input.read_line() is some(line) { record.add_line(line) }
}

fn refuse_next_line(record: Saved, reason: LogLine) -> u8 {
  io.report(1, "explain: line {record.line_count + 1}: {reason}")
}

fn main() -> u8 {
  // The record is of the input that was asked for, and nothing else.
  claim before add_lines(record, input) {
    record.lines.is_empty() and any cli.read<Options>(_, _, _, _, _) returned options {
      any io.reader_or_stdin(path) returned opened {
        path == options.file?.path() and identical(opened, input)
      }
    }
  }

  // Its explanation is printed once all of it has been read, and only then.
  claim before io.write_stdout(text) {
    any add_lines(record, _) returned _ { text == report.explain(record) }
  }

  claim io.write_stdout.calls.size == if add_lines returned _ { 1 } else { 0 }
  claim never uses Stdout except [io.write_stdout, cli.read, cli.report]

  // It only gives up on a bad option, input that it can't read or output that it can't write.
  claim cli.read failed _ or io.reader_or_stdin failed _ or add_lines called
  claim cli.read failed _ or result == if io.write_stdout returned _ { 0 } else { 1 }

  options = cli.read<Options>("explain") catch e { return cli.report(e) }
  var record = Saved.new()
  add_lines(edit record, io.reader_or_stdin(options.file?.path())) catch e {
    return match e {
      entry.BadLine(mistake) => refuse_next_line(record, mistake.message)
      conflicts.Conflict(conflict) => refuse_next_line(record, conflict.message)
      io.Error(reason) => io.report(1, "explain: {reason}")
    }
  }

  io.write_stdout(report.explain(record)) catch e { return io.report(1, "explain: {e}") }

  0
}
