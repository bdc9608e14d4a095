// Decides which versions of a sample the formatter is tried on.
//
// Several functions here repeat the parts of `check`'s claims that they're responsible for, and
// their loops repeat them as invariants. The proof needs that, since it can't follow so many nested
// loops at once.

import random
import ./callbacks { Formatter, Reader, is_accepted }
import ./documents { BadTokens, Document }
import ./editing { Edit, Version }
import ./gap_rules {
  has_proposed, has_proposed_in, has_proposed_tier, is_covered, legal_version, was_planted,
  was_proposed,
}
import ./layering
import ./options { Options }
import ./planting { CommentStyle, Markers, Proposal, placements }
import ./reports { Tally }
import ./spacing { Spacing, respace, respace_randomly }
import ./trial_rules { has_all_seen }
import ./trials { Bench }

// How many gaps were tried, in how many a comment turned out to be legal, and in which styles.
pub data Coverage { gaps: Size = 0, planted_gaps: Size = 0, styles: List<CommentStyle> = [] }

// Runs all of the trials.
pub fn try_samples(
  originals: [Document],
  options: Options,
  format: Formatter,
  read: Reader,
) -> (Tally, Coverage) fails BadTokens {
  claim if succeeds {
    every original in originals { is_covered(original, options.comments) }
  }

  var tally = Tally(), coverage = Coverage {}
  for index, original in originals {
    invariant has_all_seen(tally, Tally()) and tally.trials >= index
    invariant every done in originals[..index] { is_covered(done, options.comments) }

    try_versions(index, original, options, edit tally, edit coverage, format, read)
  }

  (tally, coverage)
}

fn try_versions(
  sample: Size,
  original: Document,
  options: Options,
  edit tally: Tally,
  edit coverage: Coverage,
  format: Formatter,
  read: Reader,
) fails BadTokens {
  claim if succeeds {
    has_all_seen(tally, old tally) and tally.trials > old tally.trials
  }

  claim if succeeds { is_covered(original, options.comments) }
  claim if succeeds {
    after disturb returned some(version) { Bench.run_trial(start: version.document) called }
  }

  var bench = Bench(sample, original, options)
  bench.run_trial(original, [], :undisturbed, edit tally, format, read)
  for way in Spacing.all {
    invariant has_all_seen(tally, old tally)

    version = disturb(original, respace(original, way), options, format, read) else continue
    bench.run_trial(version.document, version.edits, :respaced, edit tally, format, read)
  }

  // Each comment is tried alone, since a formatter often takes more care when it sees several.
  for gap in 0..original.gaps.size {
    invariant has_all_seen(tally, old tally)
    invariant has_proposed(original, gap, options.comments)

    planted = try_gap(gap, edit bench, edit tally, format, read)
    for style in planted { coverage.styles.push_unique(style) }
    coverage.gaps += 1
    if not planted.is_empty() { coverage.planted_gaps += 1 }
  }

  for style in options.comments {
    invariant has_all_seen(tally, old tally)

    for placement in placements(style, :usual) {
      invariant has_all_seen(tally, old tally)

      comments = bench.markers.plant_everywhere(original, style, placement)
      version = disturb(original, comments, options, format, read) else continue
      bench.run_trial(version.document, version.edits, :many_comments, edit tally, format, read)
    }
  }

  var rng = random.stream(options.seed, sample)
  for _ in 0..options.random_rounds {
    invariant has_all_seen(tally, old tally)

    spaces = respace_randomly(original, edit rng)
    respaced = disturb(original, spaces, options, format, read) else continue
    bench.run_trial(respaced.document, respaced.edits, :respaced, edit tally, format, read)

    comments = bench.markers.plant_randomly(respaced.document, options.comments, edit rng)
    version = disturb(respaced.document, comments, options, format, read) else continue
    edits = layering.flatten(original, respaced.document, version.edits)
    bench.run_trial(version.document, edits, :mixed, edit tally, format, read)
  }
}

// Returns the styles of comment that the gap took.
fn try_gap(
  gap: Size,
  edit bench: Bench,
  edit tally: Tally,
  format: Formatter,
  read: Reader,
) -> List<CommentStyle> {
  proved require bench.markers == Markers(bench.original.text)

  claim if succeeds { has_all_seen(tally, old tally) }
  claim if succeeds { has_proposed_in(bench.original, gap, bench.options.comments) }
  claim if succeeds {
    after disturb returned some(version) { Bench.run_trial(start: version.document) called }
  }

  proposals = lone_comments(bench.markers, bench.original, gap, bench.options, format, read)
  planted = try_alone(proposals, edit bench, edit tally, format, read)
  prove every style in bench.options.comments {
    has_proposed_tier(bench.original, gap, style, :usual)
  }

  missing = bench.options.comments.filter(style => not planted.has(style))
  fallbacks = bench.markers.propose(bench.original, gap, missing, :fallback)
  planted_later = try_alone(fallbacks, edit bench, edit tally, format, read)
  prove every style in missing { has_proposed_tier(bench.original, gap, style, :fallback) }

  planted + planted_later
}

// Gives each comment that's legal a trial of its own, and returns their styles.
fn try_alone(
  proposals: [Proposal],
  edit bench: Bench,
  edit tally: Tally,
  format: Formatter,
  read: Reader,
) -> List<CommentStyle> {
  claim if succeeds { has_all_seen(tally, old tally) }
  claim if succeeds {
    every each in proposals { was_proposed(bench.original, each.gap_edit) }
  }

  claim if succeeds {
    every style in result {
      any each in proposals {
        each.style == style
          and was_planted(bench.original, each.gap_edit.gap, each.gap_edit.comment)
      }
    }
  }

  claim if succeeds {
    after disturb returned some(version) { Bench.run_trial(start: version.document) called }
  }

  var planted = List<CommentStyle>()
  for at, each in proposals {
    invariant has_all_seen(tally, old tally)
    invariant every done in proposals[..at] { was_proposed(bench.original, done.gap_edit) }

    version = disturb(bench.original, [each.gap_edit], bench.options, format, read) else continue
    bench.run_trial(version.document, version.edits, :one_comment, edit tally, format, read)
    planted.push(each.style)
  }

  planted
}

// Returns the comments to try first in a gap: each placement, and the first legal way to follow
// each continuation.
fn lone_comments(
  markers: Markers,
  original: Document,
  gap: Size,
  options: Options,
  format: Formatter,
  read: Reader,
) -> List<Proposal> {
  claim if succeeds {
    every each in markers.propose(original, gap, options.comments, :usual) { result.has(each) }
  }

  claim if succeeds { markers.are_in_gap(result, gap) }

  var proposals = markers.propose(original, gap, options.comments, :usual)
  for continuation in options.continuations {
    for style in options.comments {
      candidates = markers.ways_to_plant_after(continuation, original, gap, style)
      legal = candidates.first_where(each => {
        apply_legal(original, [each], options, format, read) is not none
      })

      if legal is some(gap_edit) { proposals.push_unique(Proposal { style, gap_edit }) }
    }
  }

  proposals
}

// Makes a version for a trial. The claims follow its calls, and say that each version it returns
// gets one, so code that only asks what's legal calls `apply_legal` instead.
fn disturb(
  original: Document,
  edits: [Edit],
  options: Options,
  format: Formatter,
  read: Reader,
) -> Version? {
  claim if succeeds and result is some(version) { version.document.code == original.code }
  claim if succeeds and edits is [gap_edit] {
    result?.document == legal_version(original, gap_edit, options, format, read)
  }

  apply_legal(original, edits, options, format, read)
}

// Makes the edits that are legal. If the formatter may refuse a text, it has a say in that.
fn apply_legal(
  original: Document,
  edits: [Edit],
  options: Options,
  format: Formatter,
  read: Reader,
) -> Version? {
  editing.apply_most(original, edits, read, text => {
    not options.allowed.has(:refusal) or is_accepted(text, format)
  })
}
