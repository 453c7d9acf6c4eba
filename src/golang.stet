// Go's own parser and type checker. golang.go answers the port, in a sandbox with no files.
import glue
import ./program { Program }

// The name is for messages, and ends with the file's real name.
pub data SourceFile { name: Text, contents: List<u8> }

// The files of a folder that Go would build, and the import paths that they have.
pub data Selection { names: List<Text>, imports: List<Text> }

pub type Origin = own | standard | dependency

pub data Source {
  path: Text,
  origin: Origin,
  files: List<SourceFile>,
  imports: Map<Text, Text>,  // from each path as it's written to the `path` of that package
}

pub port Golang {
  select(files: [SourceFile], origin: Origin, tags: [Text]) readonly -> Selection
    fails glue.LibraryError

  // Each package has to come after those that it imports.
  analyze(packages: [Source]) readonly -> Program fails glue.LibraryError
}
