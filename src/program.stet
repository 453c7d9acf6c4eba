// What Go's type checker found in a program. It's plain data, which golang.go fills in.
import ./code { Code, FileId, FunctionId, Site, VariableId }

// The name is the path below the module's folder.
pub data File { name: Text, uses_cgo: Bool }

// A package variable, and those that the type checker makes it wait for.
pub data Declaration { file: FileId, needs: List<VariableId> }

// Code that runs at startup. An initializer's name is its variables, as in "a, b".
pub data Routine { name: Text, site: Site, function: FunctionId, variables: List<VariableId> }

pub data Package {
  path: Text,
  initializers: List<Routine>,    // in the type checker's order
  init_functions: List<Routine>,  // by file, and then by line
}

// This has only the module's own packages, in the order in which they start.
pub data Program {
  files: List<File>,  // each package's in the compiler's order
  packages: List<Package>,
  declarations: List<Declaration>,  // by VariableId, which follows source order
  code: Code,
}
