// Go code, reduced to what moves pointers about and what reads or writes memory.
//
// There are no branches, so a function may run any of its instructions, in any order. A register
// has the pointers that a value may hold, and for a struct it has them part by part. Slices, maps,
// channels, interfaces and functions all count as pointers.

// Each of these is a position in a list: the first in `Program.files`, and the rest in Code's.
pub type FileId = Size
pub type FunctionId = Size
pub type VariableId = Size
pub type PartId = Size
pub type TableId = Size

pub type Register = Size

// Tells the functions in the source apart. All the instances of a generic one have the same.
pub type BodyId = Int

pub data Site { file: FileId, line: Int }

// An update only adds to what's there, as `n++` and `xs = append(xs, x)` do.
pub type Mode = read | write | update

pub type Instruction =
  | allocate(to: Register, methods: TableId?)  // An interface's or a function's value has methods.
  | variable(to: Register, id: VariableId)  // takes a package variable's address
  | panicked(to: Register)  // takes the address of the value that the step panics with
  | part(to: Register, address: Register, id: PartId)  // takes a field's or an element's address
  | assign(to: Register, from: Register)
  | load(to: Register, address: Register)
  | store(address: Register, from: Register)
  | touch(address: Register, mode: Mode, site: Site?)  // Only this one counts as an access.
  | call(Call)

// The first argument is the receiver, and for a `method` it's the value that has the methods.
pub type Callee = function(FunctionId) | method(name: Text)

pub data Call {
  callee: Callee,
  arguments: List<Register>,
  results: List<Register>,
  site: Site?,
  is_interface_call: Bool = false,  // whether Go makes it through an interface
  callbacks: List<Register> = [],  // the arguments and results that may be or include a function
  holders: List<Register> = [],  // those that may point at one
  guard: Register? = none,  // points at a sync.Once that lets only the first such call through
  // whether that Once's work reads a variable of the function that calls it
  has_input: Bool = false,
}

pub fn Call.may_carry(self, register: Register) -> Bool {
  @callbacks.has(register) or @holders.has(register)
}

// A function that isn't in the source has no name, body or sites, and counts as part of its caller.
pub data Function {
  name: Text?,
  body: BodyId?,
  register_count: Size,
  parameters: List<Register>,
  results: List<Register>,
  instructions: List<Instruction>,
  callbacks: List<Register> = [],  // where it makes or fetches a function, or what holds one
}

// Such as "config.Defaults" and "example.com/app/config.Defaults".
pub data Variable { name: Text, full_name: Text }

pub data Code {
  functions: List<Function>,
  variables: List<Variable>,
  parts: List<Text>,  // how each is shown after a name, such as ".Theme", or else ""
  tables: List<Map<Text, FunctionId>>,
  library_startup: FunctionId,  // gives libraries' variables something to point at
}
