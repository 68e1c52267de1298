// harness [FILE] [--fit] [-o OUT]
//
// Reads a design from the file, or from standard input, routes it, and draws it as an SVG, or
// reports how full each channel is.
import cli
import io
import system
import ./fit
import ./overwriting { may_write_to }
import ./parse
import ./router
import ./sheet

// Draws a drone's wiring harness.
data Options {
  file: cli.File?,  // the design, if it isn't on standard input
  out: cli.File?,   // where to save the output, in place of printing it
  fit: Bool,        // list each channel's wires, diameter and bore, in place of the SVG
}

Options is cli.Cli { file as "FILE", out as "-o --out" }

// The ways that a run can fail. Each one holds the message for the user.
type Failure = bad_design(Text) | read_failed(Text) | write_failed(Text)

fn read_input(file: cli.File?) -> Text {
  bytes = io.reader_or_stdin(file?.path()).read_all() catch e { fail Failure.read_failed("{e}") }
  bytes.into_text() else fail Failure.bad_design("the design isn't UTF-8 text")
}

fn write_output(out: Path?, output: Str) {
  // The output is saved only where that was found to be safe.
  claim before io.save_or_print(target, _) {
    if target is some(path) { may_write_to(path) returned true }
  }

  {
    if out is some(path) and not may_write_to(path) {
      fail Failure.write_failed("\"{path}\" isn't a drawing or a report, so it wasn't replaced")
    }

    io.save_or_print(out, add => add(output))
  } catch io.Error(e) {
    fail Failure.write_failed("{e}")
  }
}

fn run(options: Options) {
  text = read_input(options.file)
  design = parse.parse(text) catch mistake {
    fail Failure.bad_design("line {mistake.line}: {mistake.message}")
  }

  routing = router.route(design)
  output = if options.fit { fit.report(routing.harness) } else { sheet.draw(design, routing) }
  write_output(options.out?.path(), output)
  warn_of_loose_wires(routing)
}

fn warn_of_loose_wires(routing: router.Routing) {
  for name, wire in routing.loose_wires {
    io.print_error("harness: {name} is loose: {wire.reason}")
  }

  if not routing.has_fewest_loose { io.print_error("harness: {sheet.cut_short_warning}") }
}

// Prints the message on standard error, with any control characters escaped, and returns the code.
fn report_error(exit_code: u8, message: Str) -> u8 {
  io.report(exit_code, "harness: {system.unquoted_line(message)}")
}

fn main() -> u8 {
  options = cli.read<Options>("harness") catch e { return cli.report(e) }
  run(options) catch failure {
    return match failure {
      :bad_design(message) => report_error(1, message)
      :read_failed(message) => report_error(2, message)
      :write_failed(message) => report_error(3, message)
    }
  }

  0
}
