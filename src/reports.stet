// Groups what was seen by the kinds of token on either side, and prints it.

import ./documents { Sides }
import ./editing { Edit }
import ./faults { Fault, Sighting, quoted }

// These go from the easiest to debug to the hardest.
pub table Disturbance | wording: Str {
  undisturbed         | "undisturbed"
  one_comment         | "with one comment planted"
  respaced            | "respaced"
  many_comments       | "with many comments planted"
  mixed               | "respaced, with comments planted"
}

// One call of the formatter. `sample` is an index into the samples, and `number` counts from 1.
// After the first pass, `input` is the previous output. `output` is none if the formatter failed.
pub data Pass {
  sample: Size,
  disturbance: Disturbance,
  number: Size,
  input: Text,
  output: Text?,

  // If trimming put any gap back, this is how many still differ from the sample.
  trimmed_to: Size? = none,
}

// One kind of fault between two kinds of token. `count` is the number of trials that showed it, and
// the fields after it describe the simplest of them. The offsets are in bytes.
pub data Finding {
  fault: Fault,
  sides: Sides,
  count: Size,
  example: Pass,
  detail: Text,
  input_offset: Size,
  output_offset: Size,
}

pub data Report {
  // Findings with the same sides are together, and the group with the worst fault is first.
  findings: List<Finding>,

  // A trial is one version of a sample, which is formatted until it settles.
  trials: Size,

  // How many gaps the samples have, and in how many of them a comment was legal.
  gaps: Size,
  planted_gaps: Size,

  // In how many trials a run of entries was reordered. It's none unless `:any_order` is allowed.
  reordered_trials: Size? = none,
}

pub fn Report.is_clean(self) -> Bool { @findings.is_empty() }

pub spec fn shows(findings: [Finding], sides: Sides, fault: Fault) -> Bool {
  any each in findings { each.sides == sides and each.fault == fault }
}

// Collects findings as the trials run.
pub type Tally {
  pub readonly trials: Size = 0,
  pub readonly reordered_trials: Size = 0,
  tallied: Map<(Sides, Fault), Tallied> = Map(),

  // The edits to its sample that the current trial began with.
  edits: List<Edit> = [],
}
  claim every key, found in @tallied { key == (found.finding.sides, found.finding.fault) }

// A finding as it stands so far. `edits` are those of its example's trial.
data Tallied { finding: Finding, latest_trial: Size, edits: List<Edit> }

pub fn Tally.new() -> Tally { Tally {} }

pub spec fn Tally.has(self, sides: Sides, fault: Fault) -> Bool { @tallied.has((sides, fault)) }

pub spec fn Tally.has_example(self, pass: Pass) -> Bool {
  any _, found in @tallied { found.finding.example == pass }
}

pub spec fn Tally.is_clean(self) -> Bool { @tallied.size == 0 }

// Nothing that an earlier tally had has been dropped.
pub spec fn Tally.keeps(self, earlier: Tally) -> Bool {
  @trials >= earlier.trials
    and @tallied.size >= earlier.tallied.size
    and every key, _ in earlier.tallied { @tallied.has(key) }
}

pub fn Tally.start_trial(edit self, edits: [Edit]) {
  @trials += 1
  @edits = edits
}

pub fn Tally.count_reordered_trial(edit self) { @reordered_trials += 1 }

pub fn Tally.add(edit self, pass: Pass, sighting: Sighting) {
  claim @has(sighting.sides, sighting.fault) and not @is_clean()
  claim @keeps(old self) and @trials == old @trials
  claim every other: Pass {
    if @has_example(other) { other == pass or (old self).has_example(other) }
  }

  key = (sighting.sides, sighting.fault)
  edit found = @tallied.get(key) else {
    @tallied[key] = Tallied {
      finding: finding(pass, sighting, 1),
      latest_trial: @trials,
      edits: @edits,
    }

    return
  }

  if found.latest_trial != @trials {
    found.latest_trial = @trials
    found.finding.count += 1
  }

  if pass.complexity() < found.finding.example.complexity() {
    found.finding = finding(pass, sighting, found.finding.count)
    found.edits = @edits
  }
}

pub fn Tally.add_all(edit self, pass: Pass, sightings: [Sighting]) {
  claim every each in sightings { @has(each.sides, each.fault) }
  claim @is_clean() == ((old self).is_clean() and sightings.is_empty())
  claim @keeps(old self) and @trials == old @trials
  claim every other: Pass {
    if @has_example(other) { other == pass or (old self).has_example(other) }
  }

  for sighting in sightings { @add(pass, sighting) }
}

fn finding(example: Pass, sighting: Sighting, count: Size) -> Finding {
  Sighting { fault, sides, detail, input_offset, output_offset } = sighting
  Finding { fault, sides, count, example, detail, input_offset, output_offset }
}

fn Pass.complexity(self) -> (Int, Int, Int) { (Int(@disturbance), @number, @input.size) }

pub fn Tally.findings(self) -> List<Finding> {
  // Sorting and grouping lose no finding, and make none up.
  claim every sides: Sides {
    every fault: Fault { shows(result, sides, fault) == @has(sides, fault) }
  }

  claim result.is_empty() == @is_clean()
  claim every each in result { @has_example(each.example) }

  worst_first = @tallied.map((_, found) => found.finding).sorted_by(each => Int(each.fault))
  grouped(worst_first)
}

// Returns the edits that made the version that a finding's example began with.
pub fn Tally.edits_behind(self, reported: Finding) -> [Edit] {
  found = @tallied.get((reported.sides, reported.fault)) else panic("the finding is this tally's")
  found.edits
}

fn grouped(findings: [Finding]) -> List<Finding> {
  claim every each in findings { result.has(each) }
  claim every each in result { findings.has(each) }

  findings.group_by(each => each.sides).values().flat_map(group => group)
}

Report is Shown {
  fn text(self) -> Text {
    var text = "{@findings.size.with_noun("finding", "findings")} in "
      + "{@trials.with_noun("trial", "trials")}. "
      + "Comments were planted in {@planted_gaps.with_commas()} of {@gaps.with_noun("gap", "gaps")}."
    if @reordered_trials is some(count) {
      text.add(" Entries were reordered in {count.with_noun("trial", "trials")}.")
    }

    for sides, group in @findings.group_by(each => each.sides) {
      text.add("\n\n{sides}")
      for each in group { text.add("\n{each.paragraph()}") }
    }

    text
  }
}

fn Finding.paragraph(self) -> Text {
  trimmed =
    @example.trimmed_to.map(count => ", trimmed to {count.with_noun("gap", "gaps")}") else ""
  var lines: List<Text> = [
    "  {@fault.title}, in {@count.with_noun("trial", "trials")}: {@detail}",
    "    samples[{@example.sample}] {@example.disturbance.wording}{trimmed}, pass {@example.number}",
    "    in:  {excerpt(@example.input, @input_offset)}",
  ]
  if @example.output is some(output) { lines.push("    out: {excerpt(output, @output_offset)}") }
  lines.join("\n")
}

const bytes_before = 25
const bytes_after = 35

fn excerpt(text: Str, offset: Size) -> Text {
  require text.slice(0, offset) is not none

  start = offset - text[..offset].last_bytes(bytes_before).size
  end = offset + text[offset..].first_bytes(bytes_after).size
  opening = if start > 0 { "…" } else { "" }
  closing = if end < text.size { "…" } else { "" }
  "{opening}{quoted(text[start..end])}{closing}"
}
