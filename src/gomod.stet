// Reads what's needed of a go.mod file to find a package.

pub data Release { module: Text, version: Text }

// Where a module's files are. A folder is relative to go.mod, unless it starts with a slash.
pub type Home = cached(Release) | folder(Text)

// With no `version`, this replaces every version of the module.
pub data Replacement { module: Text, version: Text?, home: Home }

pub data GoMod { module: Text, required: List<Release> = [], replacements: List<Replacement> = [] }

// Returns none if the file doesn't name its module.
pub fn parse(text: Str) -> GoMod? {
  var go_mod = GoMod { module: "" }
  for words in directives(text) {
    if words is ["module", name] { go_mod.module = name }
    if words is ["require", module, version] { go_mod.required.push(Release { module, version }) }
    if replacement_in(words) is some(replacement) { go_mod.replacements.push(replacement) }
  }

  if go_mod.module.is_empty() { none } else { go_mod }
}

// Returns each line's words. A line in a block such as `require ( … )` gets the block's word first.
fn directives(text: Str) -> List<List<Text>> {
  var all = List<List<Text>>(), block = List<Text>()
  for line in text.lines() {
    words: List<Text> =
      line.cut_text("//").0.replace("(", " (").words().map(word => "{word.trim_chars("\"")}")
    match words {
      [verb, "("] => block = [verb]
      [")"] => block = []
      else => all.push(block + words)
    }
  }

  all
}

fn replacement_in(words: [Text]) -> Replacement? {
  arrow = try words.find("=>")
  home: Home = match words[arrow + 1..] {
    [folder] => :folder(folder)
    [module, version] => :cached(Release { module, version })
    else => return none
  }

  match words[..arrow] {
    ["replace", module] => Replacement { module, version: none, home }
    ["replace", module, version] => Replacement { module, version, home }
    else => none
  }
}

// Returns the required module that has the package `path`, and the package's folder below it.
pub fn GoMod.provider(self, path: Str) -> (Release, Text)? {
  candidates = @required.filter_map(release => (release, "{try folder_in(release.module, path)}"))
  copy candidates.max_by(candidate => candidate.0.module.size)
}

pub fn GoMod.home(self, release: Release) -> Home {
  replacements = @replacements.filter(each => each.module == release.module)
  chosen = replacements.first_where(each => each.version == release.version)
    else replacements.first_where(each => each.version is none)
    else return :cached(release)

  chosen.home
}

// The module cache writes a capital letter as "!" and its lower case.
pub fn Release.cache_folder(self) -> Text {
  var folder = ""
  for char in "{@module}@{@version}".chars {
    if char is 'A'..='Z' { folder.push('!') }
    folder.push_char(char.lower_ascii())
  }

  folder
}

// Returns the folder of the package `path` below its module's, or none if it's in another module.
pub fn folder_in(module: Str, path: Str) -> Str? {
  rest = try path.strip_prefix(module)
  if rest.is_empty() { rest } else { rest.strip_prefix("/") }
}

expect folder_in("a.example/app", "a.example/app/x/y") == "x/y"
expect folder_in("a.example/app", "a.example/apple") is none
