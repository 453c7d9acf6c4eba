// Why the renames that aren't tried would swap nothing.
part of renames

spec fn was_tried(
  program: Program,
  group: Group,
  file: FileId,
  past: FileId,
  a: VariableId,
  b: VariableId,
) -> Bool {
  rename = Rename { file, past }
  file == past or not could_be_named(program, rename) or group.settles(rename, a, b)
}

// Moving a file past one that isn't the group's is the same as stopping at the last one that is.
spec fn last_passed(files: [FileId], file: FileId, past: FileId) -> FileId {
  decreases (past - file).abs()
  claim result == file or files.has(result)
  claim min(file, past) <= result <= max(file, past)
  claim every other in files {
    not (file <= result < other <= past or past <= other < result <= file)
  }

  if past == file or files.has(past) { return past }
  last_passed(files, file, if file < past { past - 1 } else { past + 1 })
}

proof fn no_other_rename_swaps(
  program: Program,
  group: Group,
  files: [FileId],
  a: VariableId,
  b: VariableId,
) {
  require identical(group.declarations, program.declarations), group.settles(none, a, b)
  require every member in group.members { files.has(group.declarations[member].file) }
  require every file in files {
    every past in files { was_tried(program, group, file, past, a, b) }
  }

  claim every rename: Rename {
    if could_be_named(program, rename) { goes_first(program.declarations, rename, a, b) }
  } by {
    nearest = Rename { file: rename.file, past: last_passed(files, rename.file, rename.past) }
    if files.has(nearest.file) and nearest.file != nearest.past {
      prove go_order.sort_alike(group.declarations, group.members, nearest, rename)
    }
  }
}

// By the time that `later` goes, all that it waits for has gone.
spec fn is_out_of_the_way(
  declarations: [Declaration],
  earlier: VariableId,
  later: VariableId,
) -> Bool {
  declarations.get(earlier) is some(first)
    and declarations.get(later) is some(second)
    and (replay.is_needed(declarations, second.needs, earlier)
      or (first.file == second.file
        and earlier < later
        and every need in first.needs { replay.is_needed(declarations, second.needs, need) }))
}

proof fn needs_go_first(declarations: [Declaration], earlier: VariableId, later: VariableId) {
  claim if is_out_of_the_way(declarations, earlier, later) {
    every rename: Rename? { goes_first(declarations, rename, earlier, later) }
  }

  prove every rename: Rename?, order: List<VariableId> {
    if is_out_of_the_way(declarations, earlier, later)
        and go_order.follows_go(declarations, rename, order, order) {
      every i in 0..order.size {
        every j in 0..i { not (order[i] == earlier and order[j] == later) }
      }
    }
  } by {
    prove every i in 0..order.size {
      every j in 0..i { not (order[i] == earlier and order[j] == later) }
    } by {
      if order[i] == earlier and order[j] == later {
        prove replay.is_closed(declarations, order[..j])
        prove go_order.is_ready(declarations, order, j, earlier)
      }
    }
  }
}

proof fn pinned_is_fixed(program: Program, earlier: Step, later: Step) {
  claim if conflicts.are_pinned(program.declarations, earlier, later) {
    is_fixed(program, earlier, later)
  }
}
