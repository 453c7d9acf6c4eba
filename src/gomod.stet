// Reads what's needed of a go.mod file.

pub data GoMod { module: Text }

// Returns none if the file doesn't name its module.
pub fn parse(text: Str) -> GoMod? {
  for line in text.lines() {
    words = line.cut_text("//").0.words().list()
    if words is ["module", name] { return GoMod { module: name.trim_chars("\"") } }
  }

  none
}

// Returns the folder of the package `path` below its module's, or none if it's in another module.
pub fn folder_in(module: Str, path: Str) -> Str? {
  rest = try path.strip_prefix(module)
  if rest.is_empty() { rest } else { rest.strip_prefix("/") }
}

expect folder_in("a.example/app", "a.example/app/x/y") == "x/y"
expect folder_in("a.example/app", "a.example/apple") is none
