// Works out the order that variables would have if a file had another name.
//
// Go takes the first variable in source order that isn't waiting for any other, again and again.
// So only two variables and those that they wait for have a say in which of the two is first.
import graph
import ./code { FileId, VariableId }
import ./program { Declaration }

// Gives `file` a name that sorts just on the other side of `past`.
pub data Rename { file: FileId, past: FileId }

fn Rename.position(self, file: FileId) -> Int {
  if file != @file { return 2 * file }
  2 * @past + (@past - @file).sign()
}

data Node { variable: VariableId, file: FileId, need_count: Size, needed_by: List<Size> = [] }

// Some variables, along with all that they wait for.
pub type Group { nodes: List<Node> }

pub fn Group.of(declarations: [Declaration], variables: [VariableId]) -> Group {
  members = graph.reachable(variables, variable => declarations[variable].needs).keys().sorted()
  var nodes = members.map(variable => Node {
    variable,
    file: declarations[variable].file,
    need_count: declarations[variable].needs.size,
  })

  for at, variable in members {
    for need in declarations[variable].needs {
      nodes[members.partition_point(member => member < need)].needed_by.push(at)
    }
  }

  Group { nodes }
}

pub fn Group.has(self, variable: VariableId) -> Bool {
  @nodes.any(node => node.variable == variable)
}

pub fn Group.files(self) -> List<FileId> {
  var files = @nodes.map(node => node.file)
  files.dedup()
  files
}

pub fn Group.order(self, rename: Rename?) -> List<VariableId> {
  ranks = @nodes.map(node => rename?.position(node.file) else node.file)
  var waits: List<Int> = @nodes.map(node => node.need_count)
  var ready = Heap<(Int, Int)>(), order = List<VariableId>()
  for at, count in waits {
    if count == 0 { ready.push((ranks[at], at), (a, b) => a < b) }
  }

  while ready.pop((a, b) => a < b) is some((_, at)) {
    order.push(@nodes[at].variable)
    for next in @nodes[at].needed_by {
      waits[next] -= 1
      if waits[next] == 0 { ready.push((ranks[next], next), (a, b) => a < b) }
    }
  }

  order
}
