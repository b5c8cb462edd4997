// crane SHOT [--out FILE] [--cues] [--places N]
import cli
import io
import system
import ./cues
import ./fine_keys { KeyTooFine }
import ./planner { Outcome }
import ./report
import ./rooms { LimitTooFine }
import ./safety { SafeMove }
import ./sheet
import ./shot { Places, Shot, max_places }
import ./shot_file { InvalidShot }
import ./timing { TooLong }

// Finds the quickest timing for a camera crane, or stretches it to hit the marks. Writes every
// axis's position on each frame as CSV, and says on standard error what holds back each stretch.
data Options {
  shot: cli.FileOrDash,  // the shot, as JSON, or - for standard input
  out: cli.File?,  // write the rows to this file, and not to standard output
  cues: Bool,  // print when the crane gets to each key and leaves it, and not the rows
  places: Places = max_places,  // round the rows to N decimal places
}

Options is cli.Cli {
  shot as "SHOT", out as "-o --out FILE", cues as "--cues", places as "--places N"
}

type Failure = bad_input(Text) | too_soon(Text) | write_failed(Text)

// This is the shot that was parsed from the input that the command line names.
spec fn was_read(asked: Shot) -> Bool {
  any shot_file.parse(_) returned parsed { parsed == asked }
}

claim before io.reader_or_stdin(path) {
  any cli.read<Options>(_, _, _, _, _) returned options { path == options.shot.path() }
}

// The reader is for the whole file that standard input comes from, and the command line says `-`.
spec fn reads_redirected_input(input: io.Reader) -> Bool {
  (any cli.read<Options>(_, _, _, _, _) returned options { options.shot.path() is none })
    and any io.File.into_reader(file, at, max_bytes) returned opened {
      identical(opened, input)
        and at == 0
        and max_bytes == system.no_limit
        and any io.open_stdin() returned found { found is some(given) and identical(given, file) }
    }
}

claim before io.Reader.read_all(input, _) {
  reads_redirected_input(input)
    or any io.reader_or_stdin(_) returned opened { identical(opened, input) }
}

claim before shot_file.parse(source) {
  not shot_file.parse called and any io.Reader.read_all(_, _) returned bytes { bytes == source }
}

// Rows are only written for a safe move of that very shot, so never for a refusal's offer. They're
// written once, and where the command line says.
claim before sheet.write(move, _) { was_read(move.shot) and not sheet.write called }

claim before sheet.write(_, out) {
  any cli.read<Options>(_, _, _, _, _) returned options { out == options.out?.path() }
}

// The same goes for the cue sheet, and any rows that are written are those of its move.
claim before cues.print(move) {
  was_read(move.shot)
    and not cues.print called
    and (not sheet.write called or sheet.write(move: move) returned _)
}

claim before sheet.write(_, _) { not cues.print called }

// Rows, cues and offers are all for a move that was checked with the command line's places.
claim before planner.plan(_, places) {
  any cli.read<Options>(_, _, _, _, _) returned options { places == options.places }
}

claim before sheet.write(move, _) {
  any cli.read<Options>(_, _, _, _, _) returned options { move.rows.places == options.places }
}

// The report is about the move that was written, with the stretches that were planned for it.
claim before report.summary(move, found) {
  (sheet.write(move: move) returned _ or cues.print(move) returned _)
    and any planner.plan(_, _) returned outcome {
      outcome is :ready(ready, planned) and ready == move and planned == found
    }
}

// A refusal is about the shot that was read, and its frames are those of a safe move.
claim before report.refusal(asked, offer) {
  was_read(asked) and any planner.plan(_, _) returned outcome {
    outcome is :too_soon(move) and move.shot == offer
  }
}

claim never uses files except [files.read, io.save_or_print]
claim never uses io.save_or_print except [sheet.write]
claim never uses Stdout except [cli.read, cli.report, cues.print, sheet.write]

fn run(options: Options) {
  asked = read_shot(options)
  match plan_shot(asked, options.places) {
    :ready(move, stretches) => {
      write_move(move, options)
      io.print_error(report.summary(move, stretches))
    }
    :too_soon(offer) => fail Failure.too_soon(report.refusal(asked, offer.shot).join("\n"))
  }
}

fn read_shot(options: Options) -> Shot {
  shot_file.parse(open_shot(options).read_all()) catch e {
    fail Failure.bad_input(match e {
      InvalidShot(invalid) => invalid.message
      io.Error(reason) => "{reason}"
    })
  }
}

fn open_shot(options: Options) -> io.Reader {
  if options.shot.path() is some(path) {
    if io.stat(path) is some(input) { refuse_to_overwrite(input, options.out) }
  } else if take io.open_stdin() is some(file) {
    refuse_to_overwrite(file.stat(), options.out)
    return file.into_reader()
  }

  io.reader_or_stdin(options.shot.path())
}

fn refuse_to_overwrite(input: io.Stat, out: cli.File?) {
  if out is some(file) and io.stat(file.path()) is some(output) and output.is_same_file(input) {
    fail InvalidShot { message: "--out is the shot itself" }
  }
}

fn plan_shot(asked: Shot, places: Places) -> Outcome {
  planner.plan(asked, places) catch e {
    fail Failure.bad_input(match e {
      TooLong(_) => report.too_long()
      KeyTooFine(fine) => report.key_too_fine(asked, fine, places)
      LimitTooFine(fine) => report.limit_too_fine(fine, places)
    })
  }
}

fn write_move(move: SafeMove, options: Options) {
  if options.out is not none or not options.cues {
    sheet.write(move, options.out?.path()) catch e { fail Failure.write_failed("the rows: {e}") }
  }

  if options.cues {
    cues.print(move) catch e { fail Failure.write_failed("the cue sheet: {e}") }
  }
}

fn complain(exit_code: u8, message: Str) -> u8 {
  io.report(exit_code, "crane: {system.unquoted_line(message)}")
}

// The cue sheet takes the place of the rows on standard output, but not in a file.
spec fn has_written(options: Options) -> Bool {
  (cues.print returned _) == options.cues
    and (sheet.write returned _) == (options.out is not none or not options.cues)
}

fn main() -> u8 {
  // Once the command line is accepted, it exits with 0 just when it has written what was asked
  // for, and with 1 just when it has refused a mark. Then it prints the refusal, and writes
  // nothing.
  claim not run called
    or any cli.read<Options>(_, _, _, _, _) returned asked { (result == 0) == has_written(asked) }

  claim not run called or (result == 1) == (planner.plan returned :too_soon(_))
  claim not planner.plan returned :too_soon(_)
    or (sheet.write never called
      and cues.print never called
      and any report.refusal(_, _) returned lines {
        any io.print_error(text) returned _ { text == lines.join("\n") }
      })

  options = cli.read<Options>("crane") catch e { return cli.report(e) }
  run(options) catch failure {
    return match failure {
      :too_soon(lines) => {
        io.print_error(lines)
        1
      }
      :bad_input(message) => complain(2, message)
      :write_failed(message) => complain(3, "couldn't write {message}")
    }
  }

  0
}
