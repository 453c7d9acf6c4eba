// Finds and reads a program's packages.
import io
import ./golang { Golang, Origin, Source, SourceFile }
import ./gomod { GoMod }

pub data Folders { module: Path, standard: Path, cache: Path? }
pub data Unloadable { message: Text }

// `folder` is below the module cache if `is_cached`, and otherwise below the standard library or
// the module.
data Location { path: Text, origin: Origin, folder: Text, is_cached: Bool = false }

// Returns the package in the folder `entry` of the module, and all that it imports, in no order.
pub fn load(folders: Folders, entry: Str, tags: [Text]) -> List<Source> {
  claim if succeeds { result.all_distinct(source => source.path) }

  go_mod = gomod.parse(io.read_text("{folders.module}/go.mod"))
    else fail Unloadable { message: "go.mod has no module line" }

  is_vendored = io.exists("{folders.module}/vendor/modules.txt")
  var sources = List<Source>(), seen = Set<Text>()
  var waiting: List<Location> = [entry_location(go_mod, entry)]
  while waiting.pop() is some(location) {
    invariant every source in sources { seen.has(source.path) }
    invariant sources.all_distinct(source => source.path)

    if seen.has(location.path) { continue }
    seen.add(location.path)
    var files = read_go_files(folders, location)
    selection = Golang.select(files, location.origin, tags)
    files.retain(file => selection.names.has(file.name))
    if files.is_empty() {
      fail Unloadable { message: "package {location.path} has no Go files to build" }
    }

    var imports = Map<Text, Text>()
    for written in selection.imports {
      imported = locate(folders, go_mod, is_vendored, written, location.origin)
      imports[written] = imported.path
      waiting.push(imported)
    }

    sources.push(Source { path: location.path, origin: location.origin, files, imports })
  }

  sources
}

fn entry_location(go_mod: GoMod, entry: Str) -> Location {
  folder = tidy(entry)
  path = if folder.is_empty() { go_mod.module } else { "{go_mod.module}/{folder}" }
  Location { path, origin: :own, folder }
}

fn locate(
  folders: Folders,
  go_mod: GoMod,
  is_vendored: Bool,
  path: Str,
  importer: Origin,
) -> Location {
  if importer == :standard {
    // The standard library has its own copies of the modules that it uses.
    folder = if is_standard(path) { "{path}" } else { "vendor/{path}" }
    return Location { path: folder, origin: :standard, folder }
  }

  // Where one module's path starts with another's, the longer one has the package.
  provider = go_mod.provider(path)
  if gomod.folder_in(go_mod.module, path) is some(folder)
      and not (provider is some((longer, _)) and longer.module.size > go_mod.module.size) {
    // A module named database doesn't hide database/sql.
    if is_standard(path)
        and not has_go_files(folders.module, folder)
        and has_go_files(folders.standard, path) {
      return Location { path, origin: :standard, folder: path }
    }

    return Location { path, origin: :own, folder }
  }

  (release, below) = provider else {
    if is_standard(path) { return Location { path, origin: :standard, folder: path } }
    fail Unloadable { message: "package {path} isn't in any module that go.mod requires" }
  }

  if is_vendored {
    return Location { path, origin: :dependency, folder: "vendor/{path}" }
  }

  match go_mod.home(release) {
    :cached(cached) => Location {
      path,
      origin: :dependency,
      folder: tidy("{cached.cache_folder()}/{below}"),
      is_cached: true,
    }
    :folder(folder) if folder.starts_with("/") or folder.starts_with("..") => {
      fail Unloadable { message: "package {path} is outside the module, so run `go mod vendor`" }
    }
    :folder(folder) => Location { path, origin: :dependency, folder: tidy("{folder}/{below}") }
  }
}

fn tidy(folder: Str) -> Text {
  folder.split('/').filter(name => name != "" and name != ".").join("/")
}

fn is_standard(path: Str) -> Bool { not path.cut('/').0.has('.') }

// Returns the files sorted by name, as the go command passes them to the compiler.
fn read_go_files(folders: Folders, location: Location) -> List<SourceFile> {
  top = match location.origin {
    :dependency if location.is_cached => folders.cache
      else fail Unloadable { message: "GOMODCACHE isn't set" }
    :own | :dependency => folders.module
    :standard => folders.standard
  }

  folder = if location.folder.is_empty() {
    top
  } else {
    top.inside(location.folder)
      else fail Unloadable { message: "{location.path} isn't a valid path" }
  }

  names = io.list_names(folder) catch io.Error { reason: :missing, .. } {
    fail Unloadable { message: "can't find package {location.path} in {folder.display()}" }
  }

  var files = List<SourceFile>()
  for name in names.filter(name => is_go_file(name)) {
    contents = io.read("{folder}/{name}") catch io.Error { reason: :is_folder, .. } { continue }
    shown = if location.folder.is_empty() { name } else { "{location.folder}/{name}" }
    files.push(SourceFile { name: shown, contents })
  }

  files
}

fn has_go_files(top: Path, below: Str) -> Bool {
  folder = if below.is_empty() { top } else { top.inside(below) else return false }
  names = io.list_names(folder) catch io.Error { reason: :missing | :not_folder, .. } {
    return false
  }

  names.any(name => is_go_file(name))
}

fn is_go_file(name: Str) -> Bool {
  name.ends_with(".go")
    and not (name.ends_with("_test.go") or name.starts_with(".") or name.starts_with("_"))
}
