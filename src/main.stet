// harness [FILE] [--fit] [-o OUT]
//
// Reads a design from the file, or from standard input, routes it, and draws it as an SVG, or
// reports how full each channel is.
import cli
import io
import system
import ./fit
import ./parse
import ./router
import ./sheet

// Draws a drone's wiring harness.
data Options {
  file: cli.File?,  // the design, if it isn't on standard input
  out: cli.File?,   // where to save the output, in place of printing it
  fit: Bool,        // list each channel's wires, diameter and bore, in place of the SVG
}

Options is cli.Cli { file as "FILE", out as "-o --out" }

// The ways that a run can fail. Each one holds the message for the user.
type Failure = bad_design(Text) | read_failed(Text) | write_failed(Text)

fn read_input(file: cli.File?) -> Text {
  bytes = io.reader_or_stdin(file?.path()).read_all() catch e { fail Failure.read_failed("{e}") }
  bytes.into_text() else fail Failure.bad_design("the design isn't UTF-8 text")
}

// This goes by what's in the file, since a pipe doesn't say where the design came from.
fn holds_design(out: Path?) -> Bool {
  path = out else return false
  stat = io.stat(path) else return false
  if stat.kind != :file or stat.size == 0 { return false }
  text = io.read(path).into_text() else return false
  _ = parse.parse(text) catch _ { return false }
  not text.is_blank()
}

fn write_output(out: Path?, output: Str) {
  // The drawing is saved only where no design was found.
  claim before io.save_or_print(path, _) { holds_design(path) returned false }

  {
    if holds_design(out) {
      fail Failure.write_failed("the drawing would replace a design")
    }

    io.save_or_print(out, add => add(output))
  } catch io.Error(e) {
    fail Failure.write_failed("{e}")
  }
}

fn run(options: Options) {
  text = read_input(options.file)
  design = parse.parse(text) catch mistake {
    fail Failure.bad_design("line {mistake.line}: {mistake.message}")
  }

  routing = router.route(design)
  output = if options.fit { fit.report(routing.harness) } else { sheet.draw(design, routing) }
  write_output(options.out?.path(), output)
  warn_of_loose_wires(routing)
}

fn warn_of_loose_wires(routing: router.Routing) {
  for laid in routing.harness.laid {
    :loose(obstacle) = laid.placement else continue
    reason = routing.harness.reason(laid.cable, obstacle)
    for wire in laid.cable.wires { io.print_error("harness: {wire.name} is loose: {reason}") }
  }

  if not routing.has_fewest_loose { io.print_error("harness: {sheet.cut_short_warning}") }
}

// Prints the message on standard error, with any control characters escaped, and returns the code.
fn report_error(exit_code: u8, message: Str) -> u8 {
  io.report(exit_code, "harness: {system.unquoted_line(message)}")
}

fn main() -> u8 {
  options = cli.read<Options>("harness") catch e { return cli.report(e) }
  run(options) catch failure {
    return match failure {
      :bad_design(message) => report_error(1, message)
      :read_failed(message) => report_error(2, message)
      :write_failed(message) => report_error(3, message)
    }
  }

  0
}
