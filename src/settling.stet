// Judges the outputs that a formatter gives when each is fed back to it.

import ./documents { Document }
import ./faults { Fault, Sighting }

pub type Course =
  // The output of this pass is the first that the formatter leaves alone.
  | settled(pass: Size)
  // The outputs go round a cycle of this length.
  | cycling(period: Size)
  | undecided

// Says what the newest output shows, given the ones before it.
pub fn course(earlier: [Text], newest: Str) -> Course {
  claim (result is :undecided) == every output in earlier { output != newest }
  claim if result is :settled(pass) { pass == earlier.size and earlier[pass - 1] == newest }
  claim if result is :cycling(period) { period >= 2 and earlier[earlier.size - period] == newest }

  first = earlier.find_where(output => output == newest) else return :undecided
  period = earlier.size - first
  if period == 1 { :settled(earlier.size) } else { :cycling(period) }
}

// Returns the fault of a formatter whose passes ended with `newest`, and what to say about it.
pub fn verdict(earlier: [Text], newest: Str) -> (Fault, Text)? {
  claim (result is none) == (earlier.size == 1 and earlier[0] == newest)

  match course(earlier, newest) {
    :settled(1) => none
    :settled(pass) => (Fault.settles_late, "the output only stays the same after {pass} passes")
    :cycling(period) => (Fault.oscillates, "the output goes round {period} different texts")
    :undecided => (Fault.keeps_changing, "each of {earlier.size + 1} passes gave a new text")
  }
}

// Files a verdict at the first point where a pass changed what an earlier one wrote.
pub fn locate(fault: Fault, detail: Str, input: Document, output: Str) -> Sighting {
  offset = common_prefix(input.text, output).size
  sides = input.sides_at(input.place_at(offset))
  Sighting { fault, sides, detail, input_offset: offset, output_offset: offset }
}

fn common_prefix(text: Str, other: Str) -> Str {
  var size = 0
  while size < text.size and other.get(size) == text[size] { size += 1 }
  text.first_bytes(size)
}
