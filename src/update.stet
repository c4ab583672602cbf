// A whole run, apart from reading and writing files.
import ./definitions { Refusal, Source }
import ./plan
import ./report
import ./rewrite { Numbering }

// What an edited file should hold, and the lines that tell the user about it.
pub data Outcome { bytes: List<u8>, report: List<Text> }

// Returns an outcome for each edited file.
pub fn run(edited: [Source]) -> List<Outcome> {
  var outcomes = List<Outcome>()
  for index, definition in definitions.parse_all(edited).definitions {
    if definition.file.mark_problems.first() is some(problem) {
      fail Refusal { path: definition.path, problem }
    }

    var numberings = List<Numbering>(), lines = List<Text>()
    for message in definition.file.messages {
      numbering = plan.decide(message) catch problem {
        fail Refusal { path: definition.path, problem }
      }

      lines.append(report.describe(definition.path, message, numbering))
      numberings.push(numbering)
    }

    bytes = rewrite.apply(edited[index].bytes, definition.file, numberings)
    outcomes.push(Outcome { bytes, report: lines })
  }

  outcomes
}
