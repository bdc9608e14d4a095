// Describes the fault of a trial whose passes didn't end with a stable output.

import ./documents { Document, Sides }
import ./faults { Fault, Sighting, quoted }
import ./passes { History }
import ./planting { Markers }
import ./reports { Disturbance, Pass }
import ./settling

// Returns the fault, with the pass that showed it.
pub fn judge(
  history: History,
  markers: Markers,
  sample: Size,
  disturbance: Disturbance,
) -> (Pass, Sighting)? {
  completed = history.versions.size - 1
  last = history.versions[completed]
  (output, sighting): (Text?, Sighting) = match history.ending {
    :stable => return none
    :unstable(fault, detail) => {
      input = history.versions[completed - 1]
      pass = Pass { sample, disturbance, number: completed, input: input.text, output: last.text }
      return (pass, settling.locate(fault, detail, input, last.text))
    }
    :refused(refusal) => {
      fault: Fault = if completed == 0 { :input_refused } else { :output_refused }
      (none, failure(fault, quoted(refusal.reason), last, markers))
    }
    :unreadable(text, refusal) => {
      (text, failure(:unreadable_output, quoted(refusal.reason), last, markers))
    }
    :garbled(bad) => {
      detail = "the tokens don't fit it: the tokenizer {bad.flaw.wording}, at byte {bad.offset}"

      // A bad token may start outside the text, or inside a character.
      output_offset = bad.text.slice(0, bad.offset)?.size else 0
      (bad.text, Sighting { ..failure(:unreadable_output, detail, last, markers), output_offset })
    }
  }

  // The pass that failed left no version, so it's the one after the last that did.
  (Pass { sample, disturbance, number: completed + 1, input: last.text, output }, sighting)
}

// A failure has no position. It's filed under the planted comment if there's just one, and
// otherwise under the whole text.
fn failure(fault: Fault, detail: Str, input: Document, markers: Markers) -> Sighting {
  planted = input.comments.filter(comment => not markers.found_in(comment.lexeme.text).is_empty())
  (sides, input_offset) = match planted {
    [only] => (input.sides_at(only.place), only.span.start)
    else => (Sides { left: none, right: none }, 0)
  }

  Sighting { fault, sides, detail, input_offset, output_offset: 0 }
}
