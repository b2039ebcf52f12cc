// The command line and the files. It exits with 1 if a code or a row had to be left out, with 2 if
// it couldn't start, and with 3 if output was lost.
import cli
import io
import printf
import ./details { Details }
import ./reports { Report }

// Works out what a case really holds, from pack size codes such as 4/6x400g.
type Command =
  | read(codes: Codes)  // show each code's nesting and totals

type Codes = List<Text> where it.size > 0

Command is cli.Cli

fn run(command: Command) -> Report {
  match command {
    :read(codes) => reports.read(codes, Details {})
  }
}

// Messages quote suppliers' text, which mustn't be able to control the terminal.
fn complain(message: Str) {
  io.print_error("packs: {printf.replace_control_chars(message)}")
}

fn main() -> u8 {
  command = cli.read<Command>("packs") catch e { return cli.report(e) }
  report = run(command)

  io.with_stdout(add => add(report.output)) catch e {
    complain("the output is incomplete: {e}")
    return 3
  }

  for problem in report.problems { complain(problem) }
  if report.problems.is_empty() { 0 } else { 1 }
}
