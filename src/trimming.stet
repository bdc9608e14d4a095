// Trims each finding's example to the gaps that matter, once all of the trials are over.

import ./callbacks { Formatter, Reader }
import ./documents { Document, Span }
import ./editing { Edit }
import ./options { Options }
import ./reports { Finding, Pass, Tally }
import ./shrinking { Shrunk, shrink }
import ./trial_rules { is_real }
import ./trials { Bench }

pub fn trim_examples(
  findings: [Finding],
  tally: Tally,
  originals: [Document],
  options: Options,
  format: Formatter,
  read: Reader,
) -> List<Finding> {
  claim differ_only_in_examples(result, findings)
  claim every at, trimmed in result { trimmed == findings[at] or is_real(trimmed.example, format) }
  claim if findings.is_empty() { Bench.run_trial never called }

  findings.map(finding => {
    original = originals[finding.example.sample]
    trim(finding, original, tally.edits_behind(finding), options, format, read)
  })
}

// The report has what trimming returned, which are the findings that it was given.
pub spec fn keeps_findings(reported: [Finding]) -> Bool {
  every trim_examples(findings) returned trimmed {
    reported == trimmed and differ_only_in_examples(trimmed, findings)
  }
}

// They're the same findings, in the same order.
spec fn differ_only_in_examples(trimmed: [Finding], findings: [Finding]) -> Bool {
  trimmed.size == findings.size
    and every at, finding in findings { differs_only_in_example(trimmed[at], finding) }
}

spec fn differs_only_in_example(trimmed: Finding, finding: Finding) -> Bool {
  trimmed.fault == finding.fault
    and trimmed.sides == finding.sides
    and trimmed.count == finding.count
    and (trimmed == finding or trimmed.example.trimmed_to is not none)
}

fn trim(
  finding: Finding,
  original: Document,
  edits: [Edit],
  options: Options,
  format: Formatter,
  read: Reader,
) -> Finding {
  claim differs_only_in_example(result, finding)
  claim result == finding or is_real(result.example, format)

  edited = Set.of(edits.map(each => each.gap))
  candidates = gaps_in_order(original).filter(gap => edited.has(gap))
  Shrunk { gaps, found } = shrink(candidates, tried => {
    reproduce(finding, original, edits, tried, options, format, read)
  })

  Finding { example, detail, input_offset, output_offset, .. } = found else return finding
  Finding {
    ..finding,
    example: Pass { ..example, trimmed_to: gaps.size },
    detail,
    input_offset,
    output_offset,
  }
}

// The gaps that lead up to the tokens on one of the sample's lines.
data Line { depth: Size, gaps: List<Size> }

// Orders a sample's gaps so that any number of the first can usually be put back together. Where
// indentation continues a line, a line can only lose what it has gained after the next statement
// has, and before the lines that continue it do. So the last statement comes first, but each line
// comes before those that are indented under it.
fn gaps_in_order(sample: Document) -> List<Size> {
  next_tokens = sample.gaps.map(gap => sample.offset_of(sample.place_at(gap.end)))
  all = Span { start: 0, end: sample.gaps.size }.positions()
  var open = List<Line>(), closed = List<Line>()
  for gaps in all.chunks_by(gap => sample.line_of(next_tokens[gap])) {
    depth = sample.indentation(next_tokens[gaps[0]]).size
    while open.last() is some(last) and last.depth >= depth {
      closed.push(open.remove(open.size - 1))
    }

    open.push(Line { depth, gaps })
  }

  (open + closed.reversed()).flat_map(line => line.gaps)
}

// Makes the edits to just these gaps, formats that version as a trial would, and returns how it
// shows the finding's fault, if it does. Tokens that don't fit only rule the version out, since
// trimming mustn't cost the whole report.
fn reproduce(
  finding: Finding,
  original: Document,
  all_edits: [Edit],
  gaps: [Size],
  options: Options,
  format: Formatter,
  read: Reader,
) -> Finding? {
  claim if result is some(found) { is_real(found.example, format) }

  kept = Set.of(gaps)
  edits = all_edits.filter(each => kept.has(each.gap))
  version = try (editing.apply_all(original, edits, read) catch _ { return none })

  // Measuring lines can take a call of the formatter for each break, and shows no other fault.
  max_width = if finding.fault == :long_line { options.max_width } else { none }

  // A bench that was shared would remember a break as legal after the gap that made it so had gone.
  var bench = Bench(finding.example.sample, original, Options { ..options, max_width })
  var scratch = Tally()
  bench.run_trial(version, edits, finding.example.disturbance, edit scratch, format, read) catch _ {
    return none
  }

  copy scratch.findings().first_where(each => is_same_fault(each, finding))
}

// A refusal or an unreadable output has no position, so where it's filed depends on the comments.
fn is_same_fault(one: Finding, other: Finding) -> Bool {
  one.fault == other.fault
    and (one.sides == other.sides
      or one.fault is :input_refused | :output_refused | :unreadable_output)
}
