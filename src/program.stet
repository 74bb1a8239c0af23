// What the generator makes of a draft. Printing the steps and running a sample call both read only
// this, and both take their step numbers from here.
import ./conversion { Binding, Conversions }
import ./dispatch { Branch }

// Operations are keyed by names such as "Canvas.fill", under just the interface that declares them.
pub data Program { operations: Map<Text, Operation>, conversions: Conversions }

// Returns the nearest of an interface and its ancestors that declares an operation of this name.
pub fn Program.declarer(self, interface: Str, operation: Str) -> Text? {
  var name: Text = interface
  while not @operations.has("{name}.{operation}") {
    name = try @conversions.interfaces.parents.get(name)
  }

  name
}

// Its steps count the arguments, try each branch, refuse any other count, and end with a body for
// each overload.
pub data Operation { branches: List<Branch>, bodies: List<Body> }

// Converts the arguments for one overload, with a substep for each parameter.
pub data Body { signature: Text, bindings: List<Binding> }

pub const count_step = 1

pub fn branch_step(branch: Size) -> Int { count_step + 1 + branch }

pub fn Operation.wrong_count_step(self) -> Int { branch_step(@branches.size) }

pub fn Operation.body_step(self, overload: Size) -> Int { @wrong_count_step() + 1 + overload }

pub fn substep(step: Int, index: Size) -> Text { "{step}.{index + 1}" }
