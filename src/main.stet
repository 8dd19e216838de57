// loopbits [--widths LIST] [--decay RATE] [--decimals] [FILE]
//
// Exits with 0 if a width passes, 1 if none does, 2 for bad input and 3 if output was lost.
import cli
import io
import system
import ./decay { Required }
import ./decimals
import ./design { Design }
import ./fixed_point { Width }
import ./report { Recommendation }
import ./sweep { Trial }
import ./transfer { Transfer }
import ./widths { Widths }

// Decides exactly at which word widths a rounded controller keeps its loop stable.
// FILE, or else standard input, lists the coefficients of z, highest power first:
//   controller = [2.5 -2.4] / [1 -1] @ 24 * [0.3 0.3] / [1 -0.4]
//   plant = [1 -0.5] / [1] * [0.1] / [1 -1.8 0.81]
// Each is one ratio, or several joined by *. Each of the controller's is a section,
// which is rounded by itself. @ 24 fixes a section's width, and the rest take --widths.
// With --widths 3 --decimals, that loop's report ends with:
//   controller = [2.5 -2.4000001] / [1 -1] @ 24 * [0.25 0.25] / [1 -0.5]
// Decimals have up to eight places, or are exact if eight would change the verdict or bound,
// or show a nonzero integer as 0.
data Options {
  file: cli.FileOrDash?,
  widths: Widths = widths.usual,      // the widths to try, in bits, as in 8,12-16
  decay: Required = decay.stability,  // the radius that every pole must be strictly inside
  decimals: Bool,                     // divide the last line's integers by their section's a0
}

Options is cli.Cli {
  file as "FILE", widths as "-w --widths LIST", decay as "-d --decay RATE"
}

type BadInput { message: Text }

fn read_design(file: cli.FileOrDash?) -> Design {
  bytes = io.reader_or_stdin(file?.path()).read_all() catch e { fail BadInput { message: "{e}" } }

  // A comment may be in any encoding. Anywhere else, only ASCII is accepted.
  design.parse(bytes.utf8_lossy()) catch e {
    fail BadInput { message: "line {e.line}, column {e.column}: {e.message}" }
  }
}

fn main() -> u8 {
  // All output goes by the one call that says if it was lost, and then the exit code is 3.
  claim Console.print never called and Console.line never called
  claim (result == 3) == io.write_stdout failed

  options = cli.read<Options>("loopbits", prints_help: false) catch e {
    return if e.reason is :help { print_help(e.help) } else { cli.report(e) }
  }

  given = read_design(options.file) catch e {
    return io.report(2, "loopbits: {system.unquoted_line(e.message)}")
  }

  answer(given, options.widths.list, options.decay, options.decimals) catch e { report_lost(e) }
}

fn print_help(lines: [LogLine]) -> u8 {
  io.write_stdout(lines.map(line => "{line}\n").join("")) catch e { return report_lost(e) }
  0
}

fn report_lost(e: io.Error) -> u8 { io.report(3, "loopbits: the output is incomplete: {e}") }

// Prints the report, and returns the exit code.
fn answer(given: Design, tried: [Width], required: Required, wants_decimals: Bool) -> u8 {
  spec all_trials = sweep.try_widths(given, tried, required)
  spec designed = transfer.cascade(given.controller.map(section => section.exact))
  spec exact = decay.judge(transfer.characteristic(designed, given.plant), required)
  spec expected = sweep.recommend(all_trials).map(best => Recommendation {
    best,
    in_decimals: if wants_decimals { decimals.of_best(best, given.plant, required) } else { none },
  })

  claim if succeeds {
    io.printed() is some(text) and report.is_report(text, required, exact, all_trials, expected)
  }

  claim if succeeds {
    result == if any trial in all_trials { trial.passes() } { 0 } else { 1 }
  }

  unrounded = sweep.judge_unrounded(given, required)
  trials = sweep.try_widths(given, tried, required)
  recommended = recommend(trials, given.plant, required, wants_decimals)
  io.write_stdout(report.render(required, unrounded, trials, recommended))
  if recommended is none { 1 } else { 0 }
}

fn recommend(
  trials: [Trial],
  plant: Transfer,
  required: Required,
  wants_decimals: Bool,
) -> Recommendation? {
  best = try sweep.recommend(trials)
  in_decimals = if wants_decimals { decimals.of_best(best, plant, required) } else { none }
  Recommendation { best, in_decimals }
}
