// Stress-tests a text formatter. It respaces your samples and plants numbered comments between
// their tokens, and checks that the formatter settles, loses nothing and keeps comments in place.
//
//     options = behave.Options { comments: [:line("#")], max_width: 80 }
//     report = behave.check(samples, format, tokenize, options)
//     if not report.is_clean() { Console.print("{report}") }

pub module

import ./src/allowances
import ./src/callbacks { Formatter, Reader }
import ./src/disturbing
import ./src/documents { Document, Refusal }
import ./src/faults { quoted }
import ./src/gap_rules { is_covered }
import ./src/line_breaks { can_continue }
import ./src/long_lines
import ./src/options as settings
import ./src/planting
import ./src/reports { Tally }
import ./src/sorting
import ./src/trial_rules { has_all_seen, shows_all_seen, were_all_clean }
import ./src/trials
import ./src/trimming

pub type Token = documents.Token
pub type Role = documents.Role
pub type Lexeme = documents.Lexeme
pub type BadTokens = documents.BadTokens
pub type Flaw = documents.Flaw

pub type Options = settings.Options
pub type CommentStyle = planting.CommentStyle
pub type Allowance = allowances.Allowance
pub type BadSorting = sorting.BadSorting
pub type Columns = long_lines.Columns
pub type TabWidth = long_lines.TabWidth
pub type PassLimit = settings.PassLimit

pub type Report = reports.Report
pub type Finding = reports.Finding
pub type Fault = faults.Fault
pub type Sides = documents.Sides
pub type Pass = reports.Pass
pub type Disturbance = reports.Disturbance

// Something that keeps the formatter from being judged at all.
pub type SetupError =
  | no_samples

  // The tokenizer or the formatter fails on a sample as it was given.
  | bad_sample(index: Size, reason: Text)

  // The tokens don't fit a text that the formatter didn't write.
  | bad_tokens(BadTokens)

  // No gap of any sample could take a comment in this style, so it wouldn't have been tested.
  | no_legal_gap(CommentStyle)

  // A continuation doesn't end in LF.
  | bad_continuation(Text)

  // A continuation is a legal break in no gap of any sample, so it wouldn't have been tested.
  | no_legal_break(Text)

  // `brackets` or an `:any_order` allowance makes no sense.
  | bad_sorting(BadSorting)

  // No disturbance of any sample was legal.
  | nothing_disturbed

SetupError is Shown {
  fn text(self) -> Text {
    match self {
      :no_samples => "there are no samples"
      :bad_sample(index, reason) => "samples[{index}] was refused as it is: {reason}"
      :nothing_disturbed => "no sample could be disturbed; does the tokenizer call whitespace code?"
      :bad_tokens(bad) => {
        "the tokenizer {bad.flaw.wording}, at byte {bad.offset} of {quoted(bad.text)}"
      }
      :bad_sorting(mistake) => "{mistake}"
      :no_legal_gap(style) => "no gap in the samples can take {quoted(style.around("a comment"))}"
      :bad_continuation(continuation) => "the continuation {quoted(continuation)} doesn't end in LF"
      :no_legal_break(continuation) => {
        "no gap in the samples can be broken by the continuation {quoted(continuation)}"
      }
    }
  }
}

// Tries `format` on each sample and on disturbed versions of it, and reports what went wrong.
//
// `tokenize` has to return every token and comment in order, and may skip whitespace. Either
// function may fail or use ports, and has to give the same answer whenever it gets the same text.
//
// Every gap gets trials of its own, so the work grows with the square of a sample's size. Many
// short samples are faster than one long one, and give clearer examples.
pub fn check<E: Shown>(
  samples: [Text],
  format: fn(Str) -> Text fails E,
  tokenize: fn(Str) -> List<Token> fails E,
  options: Options,
) -> Report fails SetupError {
  // Every fault that's seen, in any trial of any sample, reaches the report. Trimming sees faults
  // that aren't a trial's, so it has to start from all that were seen, and change only examples.
  claim if succeeds and trimming.trim_examples never called { shows_all_seen(result.findings) }

  claim before trimming.trim_examples(findings) {
    options.trims_examples and shows_all_seen(findings)
  }

  claim if succeeds { trimming.keeps_findings(result.findings) }

  // So a report is only clean if each trial was, which takes a formatter that `behaves`.
  claim if succeeds and result.is_clean() { were_all_clean() }

  // No sample and no gap is passed over.
  claim if succeeds {
    every sample in samples {
      any original: Document {
        original.text == sample and is_covered(original, options.comments)
      }
    }
  }

  // Each version that turns out to be legal gets a trial.
  claim if succeeds {
    after disturbing.disturb returned some(version) {
      trials.Bench.run_trial(start: version.document) called
    }
  }

  // There's no report unless something besides the samples themselves was tried.
  claim if succeeds { result.trials > samples.size > 0 }

  check_samples(
    samples,
    options,
    text => format(text) catch problem { fail Refusal { reason: "{problem}" } },
    text => Document(text, tokenize(text) catch problem { fail Refusal { reason: "{problem}" } }),
  ) catch BadTokens(bad) {
    fail :bad_tokens(bad)
  }
}

fn check_samples(samples: [Text], options: Options, format: Formatter, read: Reader) -> Report
    fails SetupError | BadTokens {
  claim if succeeds and trimming.trim_examples never called { shows_all_seen(result.findings) }

  claim before trimming.trim_examples(findings) {
    options.trims_examples and shows_all_seen(findings)
  }

  claim if succeeds { trimming.keeps_findings(result.findings) }
  claim if succeeds and result.is_clean() { were_all_clean() }

  claim if succeeds {
    every sample in samples {
      any original: Document {
        original.text == sample and is_covered(original, options.comments)
      }
    }
  }

  claim if succeeds {
    after disturbing.disturb returned some(version) {
      trials.Bench.run_trial(start: version.document) called
    }
  }

  claim if succeeds { result.trials > samples.size > 0 }

  if samples.is_empty() { fail :no_samples }
  if options.continuations.first_where(each => not each.ends_with("\n")) is some(continuation) {
    fail :bad_continuation(continuation)
  }

  sorting.check_setup(options.brackets, options.allowed) catch mistake {
    fail :bad_sorting(mistake)
  }

  // They're all read first, so that a mistake in the last doesn't waste a long run.
  originals = List.filled_by(samples.size, index => {
    read_if_accepted(samples[index], format, read) catch Refusal(refusal) {
      fail SetupError.bad_sample(index, refusal.reason)
    }
  })

  prove every index, sample in samples { originals[index].text == sample }

  for continuation in options.continuations {
    if not originals.any(original => can_continue(original, continuation, format, read)) {
      fail :no_legal_break(continuation)
    }
  }

  var tally = Tally(), coverage = disturbing.Coverage {}
  for index, original in originals {
    invariant has_all_seen(tally, Tally()) and tally.trials >= index
    invariant every done in originals[..index] { is_covered(done, options.comments) }

    disturbing.try_versions(index, original, options, edit tally, edit coverage, format, read)
  }

  if options.comments.first_where(style => not coverage.styles.has(style)) is some(style) {
    fail :no_legal_gap(style)
  }

  if tally.trials == samples.size { fail :nothing_disturbed }

  var findings = tally.findings()
  if options.trims_examples {
    findings = trimming.trim_examples(findings, tally, originals, options, format, read)
  }

  may_sort = not sorting.sortings(options.allowed).is_empty()
  Report {
    findings,
    trials: tally.trials,
    gaps: originals.sum(original => original.gaps.size),
    planted_gaps: coverage.planted_gaps,
    reordered_trials: if may_sort { tally.reordered_trials } else { none },
  }
}

// Reads a sample, and fails if either the tokenizer or the formatter refuses it.
fn read_if_accepted(sample: Str, format: Formatter, read: Reader) -> Document {
  document = read(sample)
  _ = format(sample)
  document
}
