// Decides which findings a list accepts.
import ./code { VariableId }
import ./effects { Effects }
import ./entries { Entry, Line }
import ./program { Program }
import ./timeline { Step }
import ./uses

pub type Kind = early | order

// What an entry can tell of a finding. The steps are positions in the timeline, in its order.
pub data Finding { kind: Kind, variable: VariableId, first: Size, second: Size }

// A list's entries, and the words that they'd use for one program. No word depends on a number.
pub data Checklist {
  entries: Set<Entry>,
  variables: List<Text>,  // by VariableId
  steps: List<Text>,
  writes: List<Set<VariableId>>,  // what the timeline lists under `writes` for each step
}

pub fn Checklist.new(
  list: [Line],
  program: Program,
  steps: [Step],
  traced: [Effects],
) -> Checklist {
  Checklist {
    entries: Set.of(list.map(line => line.entry)),
    variables: program.code.variables.map(variable => entries.as_word(variable.full_name)),
    steps: steps.map(
      step => entries.step_word(program.files[step.routine.site.file].name, step.routine.name)
    ),
    writes: List.filled_by(steps.size, at => uses.variables_used(steps[at], traced[at], :write)),
  }
}

pub fn Checklist.accepts(self, finding: Finding) -> Bool {
  not @entries.is_empty() and @entries_for(finding).any(entry => @entries.has(entry))
}

// Returns all the entries that would accept the finding.
pub fn Checklist.entries_for(self, finding: Finding) -> List<Entry> {
  var all: List<Entry> = [@entry_for(finding)]
  if finding.kind == :order
      and @writes[finding.first].has(finding.variable)
      and @writes[finding.second].has(finding.variable) {
    all.push(:any_order(@variables[finding.variable]))
  }

  all
}

// Returns the `early` or `order` entry that would accept the finding.
pub fn Checklist.entry_for(self, finding: Finding) -> Entry {
  variable = @variables[finding.variable]
  match finding.kind {
    :early => :early(variable, @steps[finding.first], @steps[finding.second])
    :order => :order(variable, @steps[finding.first], @steps[finding.second])
  }
}
