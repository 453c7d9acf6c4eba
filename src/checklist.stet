// Decides which findings a list accepts.
import ./code { Variable, VariableId }
import ./effects { Effects }
import ./entries { Entry, Line }
import ./program { Program }
import ./short_names
import ./timeline { Step }
import ./uses

pub type Kind = early | order

// What an entry can tell of a finding. The steps are positions in the timeline, in its order.
pub data Finding { kind: Kind, variable: VariableId, first: Size, second: Size }

// Whether a list accepts a finding.
pub type Status = open | accepted

// A list's entries, and the words that they'd use for one program. No word depends on a number.
pub data Checklist {
  entries: Set<Entry>,          // with full names in place of short ones
  full_names: Map<Text, Text>,  // by short name
  variables: List<Variable>,    // by VariableId
  steps: List<Text>,
  writes: List<Set<VariableId>>,  // what the timeline lists under `writes` for each step
}

pub fn Checklist.new(
  list: [Line],
  program: Program,
  steps: [Step],
  traced: [Effects],
) -> Checklist {
  claim result.is_made_of(list, program, steps, traced)

  variables = program.code.variables.map(variable => Variable {
    name: entries.as_word(variable.name),
    full_name: entries.as_word(variable.full_name),
  })

  full_names = short_names.meanings(variables, uses.reportable_variables(steps, traced))
  Checklist {
    entries: Set.of(list.map(line => line.entry.in_full(full_names))),
    full_names,
    variables,
    steps: steps.map(
      step => entries.step_word(program.files[step.routine.site.file].name, step.routine.name)
    ),
    writes: List.filled_by(steps.size, at => uses.variables_used(steps[at], traced[at], :write)),
  }
}

pub fn Checklist.accepts(self, finding: Finding) -> Bool {
  claim result == @covers(finding)

  not @entries.is_empty() and @entries_for(finding).any(entry => @entries.has(entry))
}

pub fn Checklist.status(self, finding: Finding) -> Status {
  claim result == @status_of(finding)

  if @accepts(finding) { :accepted } else { :open }
}

// Returns all the entries that would accept the finding.
pub fn Checklist.entries_for(self, finding: Finding) -> List<Entry> {
  claim every entry: Entry { result.has(entry) == @names(entry, finding) }

  var all: List<Entry> = [@entry_for(finding)]
  if finding.kind == :order
      and @writes[finding.first].has(finding.variable)
      and @writes[finding.second].has(finding.variable) {
    all.push(:any_order(@variables[finding.variable].full_name))
  }

  all
}

// Returns the `early` or `order` entry that would accept the finding.
pub fn Checklist.entry_for(self, finding: Finding) -> Entry {
  claim @is_just_for(result, finding)

  variable = @variables[finding.variable].full_name
  match finding.kind {
    :early => :early(variable, @steps[finding.first], @steps[finding.second])
    :order => :order(variable, @steps[finding.first], @steps[finding.second])
  }
}

pub spec fn Checklist.covers(self, finding: Finding) -> Bool {
  any entry in @entries { @names(entry, finding) }
}

pub spec fn Checklist.status_of(self, finding: Finding) -> Status {
  if @covers(finding) { :accepted } else { :open }
}

// An entry accepts a finding of its own kind, with its variable, and with its steps in its order.
pub spec fn Checklist.names(self, entry: Entry, finding: Finding) -> Bool {
  match entry {
    :early(variable, first, second) =>
      finding.kind == :early and @spells(finding, variable, first, second)
    :order(variable, first, second) =>
      finding.kind == :order and @spells(finding, variable, first, second)
    :any_order(variable) => finding.kind == :order
      and @variables.get(finding.variable)?.full_name == variable
      and @lists_write(finding.first, finding.variable)
      and @lists_write(finding.second, finding.variable)
  }
}

pub spec fn Checklist.is_just_for(self, entry: Entry, finding: Finding) -> Bool {
  @names(entry, finding) and entry is not :any_order(_)
}

pub spec fn Checklist.has_entry_in(self, found: Set<Entry>, finding: Finding) -> Bool {
  any entry in found { @is_just_for(entry, finding) }
}

spec fn Checklist.spells(
  self,
  finding: Finding,
  variable: Text,
  first: Text,
  second: Text,
) -> Bool {
  @variables.get(finding.variable)?.full_name == variable
    and @steps.get(finding.first) == first
    and @steps.get(finding.second) == second
}

spec fn Checklist.lists_write(self, step: Int, variable: VariableId) -> Bool {
  @writes.get(step) is some(written) and written.has(variable)
}

// It has just the list's entries, in full, and names each step by its file and its variables alone.
pub spec fn Checklist.is_made_of(
  self,
  list: [Line],
  program: Program,
  steps: [Step],
  traced: [Effects],
) -> Bool {
  (every line in list { @entries.has(line.entry.in_full(@full_names)) })
    and (every entry in @entries {
      any line in list { line.entry.in_full(@full_names) == entry }
    })
    and short_names.are_right(@variables, uses.reportable_variables(steps, traced), @full_names)
    and @variables.size == program.code.variables.size
    and (every id, variable in program.code.variables {
      @variables[id].name == entries.as_word(variable.name)
        and @variables[id].full_name == entries.as_word(variable.full_name)
    })
    and every at, step in steps {
      program.files.get(step.routine.site.file) is some(file)
        and @steps.get(at) == entries.step_word(file.name, step.routine.name)
        and traced.get(at) is some(of_step)
        and @writes.get(at) == uses.variables_used(step, of_step, :write)
    }
}
