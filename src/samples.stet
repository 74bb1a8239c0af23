// Reads sample calls, runs the generated steps on them, and tells what each step did.
import scan { Scanner }
import ./arguments
import ./convert { Refusal, Slot }
import ./dispatch { Branch }
import ./hierarchy { Hierarchy }
import ./program { Operation, Program }
import ./tokens
import ./value { Value }

// `offset` is where the call starts in the text.
data Call { interface: Text, operation: Text, arguments: List<Value>, offset: Size }

// `text` has a paragraph for each call, and `refused` counts those that ended in a TypeError.
pub data Report { text: Text, refused: Size }

// The steps that acted on one call, each as its number and what it did.
data Trace { lines: List<(Text, Text)> = [], is_refused: Bool = false }

// Why a call has no trace.
type Unrunnable { reason: Text }

// Fails with a scan.ParseError at the first call that can't be read or run.
pub fn run(generated: Program, text: Str) -> Report {
  var input = tokens.scanner(text), report = Report { text: "", refused: 0 }
  while input.skip_to_token() is not none {
    call = read_call(edit input)
    (declarer, taken) = run_call(generated, call) catch Unrunnable(e) {
      fail input.error_at(call.offset, e.reason)
    }

    report.add(call, declarer, taken)
  }

  report
}

fn read_call(edit input: Scanner) -> Call {
  offset = input.offset()
  interface = tokens.read_name(edit input, "a call, such as Canvas.fill()")
  input.expect_token(".")
  operation = tokens.read_name(edit input, "an operation's name")
  input.expect_token("(")
  call = Call { interface, operation, arguments: value.read_until(edit input, ")"), offset }
  _ = input.eat_token(";")
  call
}

fn Call.name(self) -> Text { program.full_name(@interface, @operation) }

// Returns the interface whose steps were followed, and what they did.
fn run_call(generated: Program, call: Call) -> (Str, Trace) {
  found = generated.find(call.interface, call.operation)
    else fail Unrunnable { reason: "the draft has no operation {call.name()}" }
  taken = follow(generated, found.operation, call.arguments) catch TooDeep(_) {
    fail Unrunnable { reason: "an argument nests too deeply once its defaults are filled in" }
  }

  (found.declarer, taken)
}

fn Report.add(edit self, call: Call, declarer: Str, taken: Trace) {
  if not @text.is_empty() { @text.add("\n") }
  origin = if declarer == call.interface { "" } else { " (inherited from {declarer})" }
  @text.add("{call.name()}({value.literals(call.arguments)}){origin}\n")
  for (step, action) in taken.lines { @text.add("  {"{step}.".pad_end(5)} {action}\n") }
  if taken.is_refused { @refused += 1 }
}

fn Trace.add(edit self, step: Str, action: Str) { @lines.push((step, action)) }

fn Trace.refuse(edit self, step: Str, reason: Str) {
  @add(step, "TypeError: {reason}")
  @is_refused = true
}

fn follow(generated: Program, operation: Operation, given: [Value]) -> Trace {
  spec interfaces = generated.conversions.interfaces

  // The call's own arguments are converted, once, for the overload that was selected, if one was.
  claim arguments.convert_all.calls.size <= 1
  claim never uses convert.convert_value except [arguments.convert_all]
  claim before arguments.convert_all(conversions, bindings, values) {
    dispatch.select(operation.branches, given, interfaces) is :selected(overload, _, _)
      and overload < operation.bodies.size
      and identical(bindings, operation.bodies[overload].bindings[..])
      and identical(values, given)
      and identical(conversions, generated.conversions)
  }

  claim if succeeds
      and dispatch.select(operation.branches, given, interfaces) is :selected(_, _, _) {
    arguments.convert_all called
  }

  var taken = Trace {}
  overload = follow_selection(edit taken, operation, given, generated.conversions.interfaces)
    else return taken

  bindings = operation.bodies[overload].bindings
  step = operation.body_step(overload)
  converted = arguments.convert_all(generated.conversions, bindings, given)
  for position, slot in converted.slots {
    taken.add(program.substep(step, position), describe_slot(bindings[position].name, slot))
  }

  next = converted.slots.size
  if converted.refusal is some(refusal) {
    taken.refuse(program.substep(step, next), describe_refusal(bindings[next].name, refusal))
  } else {
    taken.add(program.substep(step, next), "call overload {overload + 1}")
  }

  taken
}

// Returns the overload that was selected, if any.
fn follow_selection(
  edit taken: Trace,
  operation: Operation,
  given: [Value],
  interfaces: Hierarchy,
) -> Size? {
  count = dispatch.argument_count(given)
  taken.add("{program.count_step}", "count is {count}")

  match dispatch.select(operation.branches, given, interfaces) {
    :wrong_count => {
      reason = "no overload takes {count.with_noun("argument", "arguments")}"
      taken.refuse("{operation.wrong_count_step()}", reason)
      none
    }
    :wrong_kind(branch) => {
      :by_argument(position, checks) = operation.branches[branch].decision
        else panic("only a branch with checks can refuse a call")
      step = program.substep(program.branch_step(branch), checks.size)
      kind = given[position].kind(interfaces).phrase()
      taken.refuse(step, "no overload applies when argument {position + 1} is {kind}")
      none
    }
    :selected(overload, branch, check) => {
      number = program.branch_step(branch)
      step = check.map(index => program.substep(number, index)) else "{number}"
      taken.add(step, "select overload {overload + 1}, {operation.bodies[overload].signature}")
      overload
    }
  }
}

fn describe_slot(name: Str, slot: Slot) -> Text {
  match slot {
    :passed(converted) => "{name} = {converted.literal()}"
    :defaulted(converted) => "{name} = {converted.literal()} (default)"
    :left_missing => "{name} is missing"
  }
}

fn describe_refusal(name: Str, refusal: Refusal) -> Text {
  origin = refusal.step.map(step => " (step {step.number} of converting to {step.type})") else ""
  "{name}{refusal.path}: {refusal.reason}{origin}"
}
