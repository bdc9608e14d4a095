// Trims each finding's example to the gaps that matter, once all of the trials are over.

import ./documents { BadTokens, Document, Refusal }
import ./edits { Edit }
import ./options { Options }
import ./reports { Finding, Pass, Tally }
import ./shrinking { Shrunk, shrink }
import ./trials { Bench }

pub fn trim_examples(
  findings: [Finding],
  tally: Tally,
  originals: [Document],
  options: Options,
  format: fn(Str) -> Text fails Refusal,
  read: fn(Str) -> Document fails Refusal | BadTokens,
) -> List<Finding> {
  findings.map(finding => {
    original = originals[finding.example.sample]
    trim(finding, original, tally.changes_behind(finding), options, format, read)
  })
}

fn trim(
  finding: Finding,
  original: Document,
  changes: [Edit],
  options: Options,
  format: fn(Str) -> Text fails Refusal,
  read: fn(Str) -> Document fails Refusal | BadTokens,
) -> Finding {
  Shrunk { gaps, found } = shrink(Set.of(changes.map(change => change.gap)).keys(), tried => {
    kept = Set.of(tried)
    reproduce(
      finding,
      original,
      changes.filter(change => kept.has(change.gap)),
      options,
      format,
      read,
    )
  })

  Finding { example, detail, input_offset, output_offset, .. } = found else return finding
  Finding {
    ..finding,
    example: Pass { ..example, trimmed_to: gaps.size },
    detail,
    input_offset,
    output_offset,
  }
}

// Formats a version as a trial would, and returns how it shows the finding's fault, if it does.
// Tokens that don't fit only rule the version out, since trimming mustn't cost the whole report.
fn reproduce(
  finding: Finding,
  original: Document,
  changes: [Edit],
  options: Options,
  format: fn(Str) -> Text fails Refusal,
  read: fn(Str) -> Document fails Refusal | BadTokens,
) -> Finding? {
  version = try (edits.apply_all(original, changes, read) catch _ { return none })

  // Measuring lines can take a call of the formatter for each break, and shows no other fault.
  max_width = if finding.fault == :long_line { options.max_width } else { none }

  // A bench that was shared would remember a break as legal after the gap that made it so had gone.
  var bench = Bench(finding.example.sample, original, Options { ..options, max_width })
  var scratch = Tally()
  bench.run_trial(
    version,
    changes,
    finding.example.disturbance,
    edit scratch,
    format,
    read,
  ) catch _ {
    return none
  }

  copy scratch.findings().first_where(each => is_same_fault(each, finding))
}

// A refusal or an unreadable output has no position, so where it's filed depends on the comments.
fn is_same_fault(one: Finding, other: Finding) -> Bool {
  one.fault == other.fault
    and (one.sides == other.sides
      or one.fault is :input_refused | :output_refused | :unreadable_output)
}
