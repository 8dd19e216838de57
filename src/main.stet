// loopbits [FILE]
//
// Exits with 0 if the loop is stable, 1 if it isn't, 2 for bad input and 3 if output was lost.
import cli
import io
import system
import ./design { Design }
import ./schur_cohn
import ./transfer

// Decides exactly whether a control loop is stable.
// FILE, or else standard input, lists the coefficients of z, highest power first:
//   controller = [1.5 -1.2] / [1 -1]
//   plant = [0.1] / [1 -0.9]
data Options { file: cli.FileOrDash? }

Options is cli.Cli { file as "FILE" }

type BadInput { message: Text }

fn read_design(file: cli.FileOrDash?) -> Design {
  bytes = io.reader_or_stdin(file?.path()).read_all() catch e { fail BadInput { message: "{e}" } }

  // A comment may be in any encoding. Anywhere else, only ASCII is accepted.
  design.parse(bytes.utf8_lossy()) catch e {
    fail BadInput { message: "line {e.line}, column {e.column}: {e.message}" }
  }
}

fn main() -> u8 {
  options = cli.read<Options>("loopbits") catch e { return cli.report(e) }
  given = read_design(options.file) catch e {
    return io.report(2, "loopbits: {system.unquoted_line(e.message)}")
  }

  is_stable = schur_cohn.is_stable(transfer.characteristic(given.controller, given.plant))
  io.write_stdout(if is_stable { "stable\n" } else { "not stable\n" }) catch e {
    return io.report(3, "loopbits: the output is incomplete: {e}")
  }

  if is_stable { 0 } else { 1 }
}
