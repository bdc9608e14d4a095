// What a trial has to find and to report, for claims to use.

import ./callbacks { Formatter, Reader }
import ./comment_rules { keeps_comments, keeps_each_comment }
import ./documents { Document }
import ./endings
import ./inspecting
import ./mentions { CommentRules }
import ./options { Options }
import ./passes { History }
import ./planting { Markers }
import ./reports { Finding, Pass, Tally, shows }
import ./token_rules { keeps_amounts, keeps_tokens, may_sort }
import ./trials { Bench }

// The formatter accepts this text, writes a faithful one, and then leaves that alone.
pub spec fn behaves(
  start: Document,
  markers: Markers,
  options: Options,
  format: Formatter,
  read: Reader,
) -> Bool {
  settled_output(start, format, read) is some(output)
    and is_faithful(start, output, markers, options)
}

// The first pass's output, if it can be read and a second pass gives the same.
pub spec fn settled_output(start: Document, format: Formatter, read: Reader) -> Document? {
  first = format(start.text) catch _ { return none }
  output = read(first) catch _ { return none }
  second = format(output.text) catch _ { return none }
  if second == first { output } else { none }
}

// A pass keeps its tokens and its comments.
pub spec fn is_faithful(
  input: Document,
  output: Document,
  markers: Markers,
  options: Options,
) -> Bool {
  keeps_tokens(input.code, output.code, options.allowed)
    and keeps_comments(input, output, rules_from(markers, options))
}

spec fn rules_from(markers: Markers, options: Options) -> CommentRules {
  CommentRules { markers, allowed: options.allowed, pins_to_lines: options.pins_comments_to_lines }
}

// A pass that isn't faithful has to be one that may sort, and that loses and adds nothing.
pub spec fn is_excusable(
  input: Document,
  output: Document,
  markers: Markers,
  options: Options,
) -> Bool {
  is_faithful(input, output, markers, options)
    or (may_sort(options.allowed)
      and not keeps_tokens(input.code, output.code, options.allowed)
      and keeps_amounts(input.code, output.code, options.allowed)
      and keeps_each_comment(input, output, rules_from(markers, options)))
}

// A tally has all that an earlier one had, and each fault that has been seen since. So it's only
// clean if each trial since was.
pub spec fn has_all_seen(tally: Tally, earlier: Tally) -> Bool {
  has_passes = every inspecting.inspect returned seen {
    every each in seen.sightings { tally.has(each.sides, each.fault) }
  }

  has_endings = every endings.judge returned ending {
    if ending is some((_, each)) { tally.has(each.sides, each.fault) }
  }

  tally.keeps(earlier) and has_passes and has_endings and (not tally.is_clean() or were_all_clean())
}

// Each trial so far has ended with nothing found.
pub spec fn were_all_clean() -> Bool {
  every Bench.run_trial(tally: tally) returned _ { tally.is_clean() }
}

// Each fault that has been seen in a pass, or in how a trial ended, has a finding.
pub spec fn shows_all_seen(findings: [Finding]) -> Bool {
  has_passes = every inspecting.inspect returned seen {
    every each in seen.sightings { shows(findings, each.sides, each.fault) }
  }

  has_endings = every endings.judge returned ending {
    if ending is some((_, each)) { shows(findings, each.sides, each.fault) }
  }

  has_passes and has_endings
}

// The formatter gives this answer for this input.
pub spec fn is_real(pass: Pass, format: Formatter) -> Bool {
  answer = format(pass.input) catch _ { return pass.output is none }
  pass.output == answer
}

// Each example that a tally has gained is real.
pub spec fn adds_real_examples(tally: Tally, earlier: Tally, format: Formatter) -> Bool {
  every pass: Pass {
    if tally.has_example(pass) { earlier.has_example(pass) or is_real(pass, format) }
  }
}

// Each version is what the formatter makes of the one before it.
spec fn is_chain(versions: [Document], format: Formatter) -> Bool {
  every at in 1..versions.size {
    format(versions[at - 1].text) returns text and text == versions[at].text
  }
}

// The formatter gave each of these answers.
pub spec fn is_real_history(history: History, format: Formatter) -> Bool {
  last = history.versions.last() else return false
  is_chain(history.versions, format) and match history.ending {
    :stable | :unstable(_, _) => true
    :refused(_) => format(last.text) fails _
    :unreadable(output, _) => format(last.text) returns text and text == output
    :garbled(bad) => format(last.text) returns text and text == bad.text
  }
}
