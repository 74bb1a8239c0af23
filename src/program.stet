// What the generator makes of a draft. Printing the steps and running a sample call both read only
// this, and both take their step numbers from here.
import ./conversion { Binding, Conversions }
import ./dispatch { Branch }

// Operations are keyed by their `full_name`, under just the interface that declares them.
pub data Program { operations: Map<Text, Operation>, conversions: Conversions }

// How an operation is named, as in "Canvas.fill".
pub fn full_name(interface: Str, name: Str) -> Text { "{interface}.{name}" }

// An operation, and the interface that declares it.
pub data Found { operation: read Operation, declarer: Str }

// Looks in the interface, and then in each of its ancestors, from the nearest.
pub fn Program.find(self, interface: Str, name: Str) -> Found? {
  var declarer = interface
  loop {
    if @operations.get(full_name(declarer, name)) is some(operation) {
      return Found { operation, declarer }
    }

    declarer = try @conversions.interfaces.parents.get(declarer)
  }
}

// Its steps count the arguments, try each branch, refuse any other count, and end with a body for
// each overload.
pub data Operation { branches: List<Branch>, bodies: List<Body> }

// Converts the arguments for one overload, with a substep for each parameter.
pub data Body { signature: Text, bindings: List<Binding> }

pub const count_step = 1

pub fn branch_step(branch: Size) -> Int { count_step + 1 + branch }

pub fn Operation.wrong_count_step(self) -> Int { branch_step(@branches.size) }

pub fn Operation.body_step(self, overload: Size) -> Int { @wrong_count_step() + 1 + overload }

pub fn substep(step: Int, index: Size) -> Text { "{step}.{index + 1}" }
