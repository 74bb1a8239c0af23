// The overloads command. Only this module reads files and prints.
import cli
import io
import scan
import ./draft { Problem }
import ./generate
import ./program { Program }
import ./prose

// Turns a draft's overloaded operations into numbered steps.
type Command =
  | check(draft: cli.File)  // report what's wrong with a draft, if anything
  | steps(draft: cli.File)  // print the steps for its operations and types

Command is cli.Cli

const exit_rejected: u8 = 1
const exit_unusable: u8 = 2

// The draft has problems. `report` has a line or more for each.
type Rejected { report: Text }

fn describe(problems: [Problem], file: cli.File, text: Str) -> Text {
  index = scan.LineIndex.new(text)
  var lines = List<Text>()
  for problem in problems {
    position = index.position(problem.offset)
    lines.push("{file.text()}:{position.line}:{position.column}: {problem.message}")
    for detail in problem.details { lines.push("  {detail}") }
  }

  lines.join("\n")
}

fn load(file: cli.File) -> Program {
  text = io.read_text(file.path())
  generate.generate(text) catch e { fail Rejected { report: describe(e.problems, file, text) } }
}

fn perform(command: Command) -> u8 {
  match command {
    :check(file) => _ = load(file)
    :steps(file) => io.write_stdout(prose.write(load(file)))
  }

  0
}

fn main() -> u8 {
  command = cli.read<Command>("overloads") catch e { return cli.report(e) }
  perform(command) catch failure {
    match failure {
      Rejected(rejected) => {
        io.print_error(rejected.report)
        exit_rejected
      }
      io.Error(e) => io.report(exit_unusable, "overloads: {e}")
    }
  }
}
