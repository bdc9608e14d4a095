// Checks that the samples and the options let the formatter be judged.

import ./callbacks { Formatter, Reader }
import ./disturbing { Coverage }
import ./documents { BadTokens, Document, Refusal }
import ./faults { quoted }
import ./line_breaks { can_continue }
import ./options { Options }
import ./planting { CommentStyle }
import ./reports { Tally }
import ./sorting { BadSorting }

// Something that keeps the formatter from being judged at all.
pub type SetupError =
  | no_samples

  // The tokenizer or the formatter fails on a sample as it was given.
  | bad_sample(index: Size, reason: Text)

  // The tokens don't fit a text that the formatter didn't write.
  | bad_tokens(BadTokens)

  // No gap of any sample could take a comment in this style, so it wouldn't have been tested.
  | no_legal_gap(CommentStyle)

  // A continuation doesn't end in LF.
  | bad_continuation(Text)

  // A continuation is a legal break in no gap of any sample, so it wouldn't have been tested.
  | no_legal_break(Text)

  // `brackets` or an `:any_order` allowance makes no sense.
  | bad_sorting(BadSorting)

  // No disturbance of any sample was legal.
  | nothing_disturbed

pub SetupError is Shown {
  fn text(self) -> Text {
    match self {
      :no_samples => "there are no samples"
      :bad_sample(index, reason) => "samples[{index}] was refused as it is: {reason}"
      :nothing_disturbed => "no sample could be disturbed; does the tokenizer call whitespace code?"
      :bad_tokens(bad) => {
        "the tokenizer {bad.flaw.wording}, at byte {bad.offset} of {quoted(bad.text)}"
      }
      :bad_sorting(mistake) => "{mistake}"
      :no_legal_gap(style) => "no gap in the samples can take {quoted(style.around("a comment"))}"
      :bad_continuation(continuation) => "the continuation {quoted(continuation)} doesn't end in LF"
      :no_legal_break(continuation) => {
        "no gap in the samples can be broken by the continuation {quoted(continuation)}"
      }
    }
  }
}

// Reads the samples, and fails on any mistake that can be seen before the trials. That way, one in
// the last sample doesn't waste a long run.
pub fn read_samples(
  samples: [Text],
  options: Options,
  format: Formatter,
  read: Reader,
) -> List<Document> fails SetupError | BadTokens {
  claim if succeeds {
    result.size == samples.size and every index, sample in samples { result[index].text == sample }
  }

  if samples.is_empty() { fail :no_samples }
  if options.continuations.first_where(each => not each.ends_with("\n")) is some(continuation) {
    fail :bad_continuation(continuation)
  }

  sorting.check_setup(options.brackets, options.allowed) catch mistake {
    fail :bad_sorting(mistake)
  }

  originals = List.filled_by(samples.size, index => {
    read_if_accepted(samples[index], format, read) catch Refusal(refusal) {
      fail SetupError.bad_sample(index, refusal.reason)
    }
  })

  for continuation in options.continuations {
    if not originals.any(original => can_continue(original, continuation, format, read)) {
      fail :no_legal_break(continuation)
    }
  }

  originals
}

// Reads a sample, and fails if either the tokenizer or the formatter refuses it.
fn read_if_accepted(sample: Str, format: Formatter, read: Reader) -> Document {
  document = read(sample)
  _ = format(sample)
  document
}

// Fails if the trials left so much untried that a clean report would mislead.
pub fn check_coverage(tally: Tally, coverage: Coverage, sample_count: Size, options: Options)
    fails SetupError {
  if options.comments.first_where(style => not coverage.styles.has(style)) is some(style) {
    fail :no_legal_gap(style)
  }

  if tally.trials == sample_count { fail :nothing_disturbed }
}
