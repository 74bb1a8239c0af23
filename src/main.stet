// The overloads command. Only this module reads files and prints.
import cli
import io
import scan
import ./draft { Problem }
import ./generate
import ./program { Program }
import ./prose
import ./samples

// Turns a draft's overloaded operations into numbered steps.
type Command =
  | check(draft: cli.File)                  // report what's wrong with a draft, if anything
  | steps(draft: cli.File)                  // print the steps for its operations and types
  | run(draft: cli.File, calls: cli.File?)  // run the steps on calls from a file or standard input

Command is cli.Cli

const exit_rejected: u8 = 1
const exit_unusable: u8 = 2
const exit_type_error: u8 = 3
const exit_closed_pipe: u8 = 141

// The draft or the sample calls have problems. `report` has a line or more for each.
type BadInput { report: Text, exit_code: u8 }

fn describe(problems: [Problem], file_name: Str, text: Str) -> Text {
  index = scan.LineIndex.new(text)
  var lines = List<Text>()
  for problem in problems {
    position = index.position(problem.offset)
    lines.push("{file_name}:{position.line}:{position.column}: {problem.message}")
    for detail in problem.details { lines.push("  {detail}") }
  }

  lines.join("\n")
}

// The scanner's comments and positions know only LF, and nothing of a byte-order mark.
fn normalize(text: Str) -> Text {
  text.trim_prefix("\u{feff}").replace("\r\n", "\n").replace("\r", "\n")
}

fn load(file: cli.File) -> Program {
  text = normalize(io.read_text(file.path()))
  generate.generate(text) catch e {
    fail BadInput { report: describe(e.problems, file.text(), text), exit_code: exit_rejected }
  }
}

fn run_samples(generated: Program, calls: cli.File?) -> u8 {
  name = calls?.text() else "<stdin>"
  raw = io.reader_or_stdin(calls?.path()).read_all().into_text()
    else fail BadInput { report: "{name}: the calls aren't UTF-8", exit_code: exit_unusable }
  text = normalize(raw)
  report = samples.run(generated, text) catch e {
    problem = Problem { offset: e.offset, message: e.message }
    fail BadInput { report: describe([problem], name, text), exit_code: exit_unusable }
  }

  io.write_stdout(report.text)
  if report.refused == 0 { 0 } else { exit_type_error }
}

fn perform(command: Command) -> u8 {
  match command {
    :check(file) => _ = load(file)
    :steps(file) => io.write_stdout(prose.write(load(file)))
    :run(file, calls) => return run_samples(load(file), calls)
  }

  0
}

fn main() -> u8 {
  command = cli.read<Command>("overloads") catch e { return cli.report(e) }
  perform(command) catch failure {
    match failure {
      BadInput(bad) => {
        io.print_error(bad.report)
        bad.exit_code
      }
      io.Error(e) if e.reason is :closed => exit_closed_pipe
      io.Error(e) => io.report(exit_unusable, "overloads: {e}")
    }
  }
}
