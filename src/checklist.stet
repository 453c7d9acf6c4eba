// Decides which findings a list accepts.
import ./code { VariableId }
import ./entries { Entry, Line }
import ./program { Program }
import ./timeline { Step }

pub type Kind = early | order

// What an entry can tell of a finding. The steps are positions in the timeline, in its order.
pub data Finding { kind: Kind, variable: VariableId, first: Size, second: Size }

// A list's entries, and the words that they'd use for one program. No word depends on a number.
pub data Checklist {
  entries: Set<Entry>,
  variables: List<Text>,  // by VariableId
  steps: List<Text>,
}

pub fn Checklist.new(list: [Line], program: Program, steps: [Step]) -> Checklist {
  Checklist {
    entries: Set.of(list.map(line => line.entry)),
    variables: program.code.variables.map(variable => entries.as_word(variable.full_name)),
    steps: steps.map(
      step => entries.step_word(program.files[step.routine.site.file].name, step.routine.name)
    ),
  }
}

pub fn Checklist.accepts(self, finding: Finding) -> Bool {
  not @entries.is_empty() and @entries.has(@entry_for(finding))
}

// Returns the `early` or `order` entry that would accept the finding.
pub fn Checklist.entry_for(self, finding: Finding) -> Entry {
  variable = @variables[finding.variable]
  match finding.kind {
    :early => :early(variable, @steps[finding.first], @steps[finding.second])
    :order => :order(variable, @steps[finding.first], @steps[finding.second])
  }
}
