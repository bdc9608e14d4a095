// Stress-tests a text formatter. It respaces your samples and plants numbered comments between
// their tokens, and checks that the formatter settles, loses nothing and keeps comments in place.
//
//     options = behave.Options { comments: [:line("#")], max_width: 80 }
//     report = behave.check(samples, format, tokenize, options)
//     if not report.is_clean() { Console.print("{report}") }

pub module

import ./src/allowances
import ./src/callbacks { Formatter, Reader }
import ./src/disturbing { Coverage }
import ./src/documents { Document, Refusal }
import ./src/faults
import ./src/gap_rules { is_covered }
import ./src/long_lines
import ./src/options as settings
import ./src/planting
import ./src/reports { Tally }
import ./src/setup
import ./src/sorting
import ./src/trial_rules { shows_all_seen, were_all_clean }
import ./src/trials
import ./src/trimming

pub type Token = documents.Token
pub type Role = documents.Role
pub type Lexeme = documents.Lexeme
pub type BadTokens = documents.BadTokens
pub type Flaw = documents.Flaw

pub type SetupError = setup.SetupError
pub type Options = settings.Options
pub type CommentStyle = planting.CommentStyle
pub type Allowance = allowances.Allowance
pub type BadSorting = sorting.BadSorting
pub type Columns = long_lines.Columns
pub type TabWidth = long_lines.TabWidth
pub type PassLimit = settings.PassLimit

pub type Report = reports.Report
pub type Finding = reports.Finding
pub type Fault = faults.Fault
pub type Sides = documents.Sides
pub type Pass = reports.Pass
pub type Disturbance = reports.Disturbance

// Tries `format` on each sample and on disturbed versions of it, and reports what went wrong.
//
// `tokenize` has to return every token and comment in order, and may skip whitespace. Either
// function may fail or use ports, and has to give the same answer whenever it gets the same text.
//
// Every gap gets trials of its own, so the work grows with the square of a sample's size. Many
// short samples are faster than one long one, and give clearer examples.
pub fn check<E: Shown>(
  samples: [Text],
  format: fn(Str) -> Text fails E,
  tokenize: fn(Str) -> List<Token> fails E,
  options: Options,
) -> Report fails SetupError {
  // Every fault that's seen, in any trial of any sample, reaches the report. Trimming sees faults
  // that aren't a trial's, so it has to start from all that were seen, and change only examples.
  claim if succeeds and trimming.trim_examples never called { shows_all_seen(result.findings) }

  claim before trimming.trim_examples(findings) {
    options.trims_examples and shows_all_seen(findings)
  }

  claim if succeeds { trimming.keeps_findings(result.findings) }

  // So a report is only clean if each trial was, which takes a formatter that `behaves`.
  claim if succeeds and result.is_clean() { were_all_clean() }

  // No sample and no gap is passed over.
  claim if succeeds {
    every sample in samples {
      any original: Document {
        original.text == sample and is_covered(original, options.comments)
      }
    }
  }

  // Each version that turns out to be legal gets a trial.
  claim if succeeds {
    after disturbing.disturb returned some(version) {
      trials.Bench.run_trial(start: version.document) called
    }
  }

  // There's no report unless something besides the samples themselves was tried.
  claim if succeeds { result.trials > samples.size > 0 }

  check_samples(
    samples,
    options,
    text => format(text) catch problem { fail Refusal { reason: "{problem}" } },
    text => Document(text, tokenize(text) catch problem { fail Refusal { reason: "{problem}" } }),
  ) catch BadTokens(bad) {
    fail :bad_tokens(bad)
  }
}

// This is apart from `check` because a closure can only be written as an argument, and every step
// needs the same two.
fn check_samples(samples: [Text], options: Options, format: Formatter, read: Reader) -> Report
    fails SetupError | BadTokens {
  originals = setup.read_samples(samples, options, format, read)
  (tally, coverage) = disturbing.try_samples(originals, options, format, read)
  setup.check_coverage(tally, coverage, samples.size, options)

  var findings = tally.findings()
  if options.trims_examples {
    findings = trimming.trim_examples(findings, tally, originals, options, format, read)
  }

  report_of(findings, tally, coverage, options)
}

fn report_of(
  take findings: List<Finding>,
  tally: Tally,
  coverage: Coverage,
  options: Options,
) -> Report {
  may_sort = not sorting.sortings(options.allowed).is_empty()
  Report {
    findings,
    trials: tally.trials,
    gaps: coverage.gaps,
    planted_gaps: coverage.planted_gaps,
    reordered_trials: if may_sort { tally.reordered_trials } else { none },
  }
}
