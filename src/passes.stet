// Feeds the formatter its own output, until that settles or something goes wrong.

import ./callbacks { Formatter, Reader }
import ./documents { BadTokens, Document, Refusal }
import ./faults { Fault }
import ./options { PassLimit }
import ./settling
import ./trial_rules { is_real_history, settled_output }

// `versions` has the disturbed sample and then each pass's output, apart from a final one that only
// confirmed the one before it.
pub data History { versions: List<Document>, ending: Ending }

pub type Ending =
  | stable
  | unstable(Fault, Text)
  | refused(Refusal)
  | unreadable(Text, Refusal)
  // The tokenizer's answer doesn't fit an output.
  | garbled(BadTokens)

pub fn format_repeatedly(
  start: Document,
  max_passes: PassLimit,
  format: Formatter,
  read: Reader,
) -> History {
  claim (result.ending is :stable) == (settled_output(start, format, read) is not none)
  claim if settled_output(start, format, read) is some(output) {
    result.versions == [start, output]
  }

  claim is_real_history(result, format)

  var versions: List<Document> = [start], earlier = List<Text>()
  loop {
    invariant versions.size == earlier.size + 1 and versions[0] == start
    invariant if earlier.size == 1 {
      format(start.text) returns first
        and first == earlier[0]
        and read(first) returns output
        and output == versions[1]
    }

    invariant if earlier.size > 1 { settled_output(start, format, read) is none }

    text = format(versions[versions.size - 1].text) catch refusal {
      return History { versions, ending: :refused(refusal) }
    }

    course = settling.course(earlier, text)
    if course is not :settled(_) {
      output = read(text) catch problem {
        ending: Ending = match problem {
          Refusal(refusal) => :unreadable(text, refusal)
          BadTokens(bad) => :garbled(bad)
        }

        return History { versions, ending }
      }

      versions.push(output)
    }

    if course is not :undecided or earlier.size + 1 == max_passes {
      (fault, detail) = settling.verdict(earlier, text)
        else return History { versions, ending: :stable }

      return History { versions, ending: :unstable(fault, detail) }
    }

    earlier.push(text)
  }
}
