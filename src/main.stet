// crane SHOT [--out FILE]
import cli
import io
import system
import ./course { LimitTooFine }
import ./planner
import ./report
import ./safety { SafeMove }
import ./sheet
import ./shot { Shot, max_frame }
import ./shot_file { InvalidShot }
import ./timing { TooLong }

// Finds the quickest timing for a camera crane, or stretches it to hit the marks. Writes every
// axis's position on each frame as CSV, and says on standard error what holds back each stretch.
data Options {
  shot: cli.FileOrDash,  // the shot, as JSON, or - for standard input
  out: cli.File?,        // write the rows to this file, and not to standard output
}

Options is cli.Cli { shot as "SHOT", out as "-o --out FILE" }

type Failure = bad_input(Text) | too_soon(Text) | write_failed(Text)

// Rows are only written for a move that the planner called ready, and never for a refusal's offer.
claim before write_rows(move, _) {
  any planner.plan(_) returned outcome { outcome is :ready(ready, _) and ready == move }
}

claim never uses files except [files.read, read_shot, write_rows]

fn read_shot(options: Options) -> Shot {
  if options.shot.path() is some(input) and options.out is some(out) {
    if io.is_same_file(input, out.path()) {
      fail InvalidShot { message: "--out is the shot itself" }
    }
  }

  shot_file.parse(io.reader_or_stdin(options.shot.path()).read_all())
}

fn write_rows(move: SafeMove, out: Path?) { io.save_or_print(out, add => sheet.write(move, add)) }

fn run(options: Options) {
  asked = read_shot(options) catch e {
    fail Failure.bad_input(match e {
      InvalidShot(invalid) => invalid.message
      io.Error(reason) => "{reason}"
    })
  }

  outcome = planner.plan(asked) catch e {
    fail Failure.bad_input(match e {
      TooLong(_) => "the move would run past frame {max_frame}"
      LimitTooFine(fine) =>
        "axis \"{fine.axis}\": a limit is too small for the rows' precision at this frame rate"
    })
  }

  match outcome {
    :ready(move, stretches) => {
      write_rows(move, options.out?.path()) catch e { fail Failure.write_failed("{e}") }
      io.print_error(report.summary(move, stretches))
    }
    :too_soon(offer) => fail Failure.too_soon(report.refusal(asked, offer.shot).join("\n"))
  }
}

fn complain(exit_code: u8, message: Str) -> u8 {
  io.report(exit_code, "crane: {system.unquoted_line(message)}")
}

fn main() -> u8 {
  options = cli.read<Options>("crane") catch e { return cli.report(e) }
  run(options) catch failure {
    return match failure {
      :too_soon(lines) => {
        io.print_error(lines)
        1
      }
      :bad_input(message) => complain(2, message)
      :write_failed(message) => complain(3, "couldn't write the rows: {message}")
    }
  }

  0
}
