// Formats one version of a sample until it settles, and inspects every pass.

import ./alignments { Pair }
import ./callbacks { Formatter, Reader }
import ./comment_changes { CommentRules }
import ./documents { BadTokens, Document, Refusal, Sides }
import ./editing { Edit }
import ./entry_changes { Changes }
import ./faults { Fault, Sighting, quoted }
import ./line_breaks { KnownBreaks }
import ./long_lines { Page }
import ./options { Options, PassLimit }
import ./planting { Markers }
import ./reports { Disturbance, Finding, Pass, Tally }
import ./settling
import ./traveling
import ./trial_rules {
  adds_real_examples, behaves, has_all_seen, is_excusable, is_faithful, is_real_history,
  settled_output,
}

// What the trials of one sample share.
pub type Bench {
  pub readonly original: Document,
  pub readonly markers: Markers,
  pub readonly options: Options,
  sample: Size,
  breaks: KnownBreaks,
}

pub fn Bench.new(sample: Size, take original: Document, options: Options) -> Bench {
  breaks = KnownBreaks(original, options.continuations)
  Bench { markers: Markers(original.text), original, sample, options, breaks }
}

// `edits` are those that made `start` from the sample.
pub fn Bench.run_trial(
  edit self,
  start: Document,
  edits: [Edit],
  disturbance: Disturbance,
  edit tally: Tally,
  format: Formatter,
  read: Reader,
) fails BadTokens {
  proved require start.code == @original.code

  claim if succeeds { has_all_seen(tally, old tally) }
  claim if succeeds and tally.is_clean() {
    settled_output(start, format, read) is some(output)
      and is_excusable(start, output, @markers, @options)
  }

  // A formatter that behaves can only be blamed for a long line, whether or not it may sort.
  claim if succeeds and (old tally).is_clean() and @options.max_width is none {
    if behaves(start, @markers, @options, format, read) { tally.is_clean() }
  }

  claim if succeeds { tally.trials == old tally.trials + 1 }
  claim if succeeds { adds_real_examples(tally, old tally, format) }

  tally.start_trial(edits)
  history = format_repeatedly(start, @options.max_passes, format, read)
  versions = history.versions
  var is_reordered = false
  for number in 1..versions.size {
    invariant has_all_seen(tally, old tally)
    invariant tally.trials == old tally.trials + 1
    invariant adds_real_examples(tally, old tally, format)
    invariant if number == 1 { tally.is_clean() == (old tally).is_clean() }
    invariant if number == 2 and tally.is_clean() {
      is_excusable(versions[0], versions[1], @markers, @options)
    }

    invariant if number == 2 and (old tally).is_clean() and @options.max_width is none {
      if is_faithful(versions[0], versions[1], @markers, @options) { tally.is_clean() }
    }

    is_refused = number == versions.size - 1 and history.ending is :refused(_)
    seen = @inspect(versions[number - 1], versions[number], is_refused, format, read)
    pass = @pass(disturbance, number, versions[number - 1].text, versions[number].text)
    tally.add_all(pass, seen.sightings)
    if seen.is_reordered { is_reordered = true }
  }

  if is_reordered { tally.count_reordered_trial() }
  if @judge_ending(history, disturbance) is some((pass, sighting)) { tally.add(pass, sighting) }
}

// `versions` has the disturbed sample and then each pass's output, apart from a final one that only
// confirmed the one before it.
pub data History { versions: List<Document>, ending: Ending }

pub type Ending =
  | stable
  | unstable(Fault, Text)
  | refused(Refusal)
  | unreadable(Text, Refusal)
  // The tokenizer's answer doesn't fit an output.
  | garbled(BadTokens)

fn format_repeatedly(
  start: Document,
  max_passes: PassLimit,
  format: Formatter,
  read: Reader,
) -> History {
  claim (result.ending is :stable) == (settled_output(start, format, read) is not none)
  claim if settled_output(start, format, read) is some(output) {
    result.versions == [start, output]
  }

  claim is_real_history(result, format)

  var versions: List<Document> = [start], earlier = List<Text>()
  loop {
    invariant versions.size == earlier.size + 1 and versions[0] == start
    invariant if earlier.size == 1 {
      format(start.text) returns first
        and first == earlier[0]
        and read(first) returns output
        and output == versions[1]
    }

    invariant if earlier.size > 1 { settled_output(start, format, read) is none }

    text = format(versions[versions.size - 1].text) catch refusal {
      return History { versions, ending: :refused(refusal) }
    }

    course = settling.course(earlier, text)
    if course is not :settled(_) {
      output = read(text) catch problem {
        ending: Ending = match problem {
          Refusal(refusal) => :unreadable(text, refusal)
          BadTokens(bad) => :garbled(bad)
        }

        return History { versions, ending }
      }

      versions.push(output)
    }

    if course is not :undecided or earlier.size + 1 == max_passes {
      (fault, detail) = settling.verdict(earlier, text)
        else return History { versions, ending: :stable }

      return History { versions, ending: :unstable(fault, detail) }
    }

    earlier.push(text)
  }
}

pub data Inspection { sightings: List<Sighting>, is_reordered: Bool }

// `is_refused` says whether the formatter went on to refuse this output.
fn Bench.inspect(
  edit self,
  input: Document,
  output: Document,
  is_refused: Bool,
  format: Formatter,
  read: Reader,
) -> Inspection {
  claim if succeeds and result.sightings.is_empty() {
    is_excusable(input, output, @markers, @options)
  }

  claim if succeeds and @options.max_width is none {
    if is_faithful(input, output, @markers, @options) { result.sightings.is_empty() }
  }

  // Nothing that's found in the tokens, the comments or the lines is left out.
  claim if succeeds {
    every entry_changes.compare returned changes {
      every each in changes.tokens.sightings { result.sightings.has(each) }
    }
  }

  claim if succeeds {
    every comment_changes.compare returned found {
      every each in found { result.sightings.has(each) }
    }
  }

  claim if succeeds {
    every traveling.compare returned found {
      every each in found { result.sightings.has(each) }
    }
  }

  claim if succeeds {
    every long_lines.find returned lines {
      every line in lines {
        any each in result.sightings {
          each.fault == :long_line and each.sides == output.sides_at(line.missed_break)
        }
      }
    }
  }

  allowed = @options.allowed
  Changes { tokens, reordering } = entry_changes.compare(input, output, allowed, @options.brackets)
  rules = CommentRules {
    markers: @markers,
    allowed,
    pins_to_lines: @options.pins_comments_to_lines,
  }

  comments = match reordering {
    some(runs) => traveling.compare(input, output, tokens, runs, rules)
    none => comment_changes.compare(input, output, tokens.survivors, rules, tokens.lookalikes)
  }

  var sightings = tokens.sightings + comments
  if @options.max_width is some(max_width) {
    page = Page { max_width, tab_width: @options.tab_width }
    lines = long_lines.find(output, page, position => {
      @breaks.can_break(output, is_refused, position, format, read)
    })

    for line in lines {
      input_offset = source_offset(input, tokens.survivors, line.missed_break)
      sightings.push(line.sighting(output, page, input_offset))
    }
  }

  Inspection { sightings, is_reordered: reordering is not none }
}

// Returns where in the input to look for the output's token at `position`.
fn source_offset(input: Document, survivors: [Pair], position: Size) -> Size {
  nearest = survivors.get(survivors.partition_point(pair => pair.output < position))
  input.offset_of(nearest?.input else input.code.size)
}

fn Bench.judge_ending(self, history: History, disturbance: Disturbance) -> (Pass, Sighting)? {
  completed = history.versions.size - 1
  last = history.versions[completed]
  match history.ending {
    :stable => none
    :unstable(fault, detail) => {
      input = history.versions[completed - 1]
      pass = @pass(disturbance, completed, input.text, last.text)
      (pass, settling.locate(fault, detail, input, last.text))
    }
    :refused(refusal) => {
      fault: Fault = if completed == 0 { :input_refused } else { :output_refused }
      (
        @pass(disturbance, completed + 1, last.text, none),
        @failure(fault, quoted(refusal.reason), last),
      )
    }
    :unreadable(output, refusal) => {
      pass = @pass(disturbance, completed + 1, last.text, output)
      (pass, @failure(:unreadable_output, quoted(refusal.reason), last))
    }
    :garbled(bad) => {
      pass = @pass(disturbance, completed + 1, last.text, bad.text)
      detail = "the tokens don't fit it: the tokenizer {bad.flaw.wording}, at byte {bad.offset}"

      // A bad token may start outside the text, or inside a character.
      output_offset = bad.text.slice(0, bad.offset)?.size else 0
      (pass, Sighting { ..@failure(:unreadable_output, detail, last), output_offset })
    }
  }
}

fn Bench.pass(self, disturbance: Disturbance, number: Size, input: Str, output: Str?) -> Pass {
  Pass { sample: @sample, disturbance, number, input, output }
}

// A failure has no position. It's filed under the planted comment if there's just one, and
// otherwise under the whole text.
fn Bench.failure(self, fault: Fault, detail: Str, input: Document) -> Sighting {
  planted = input.comments.filter(comment => not @markers.found_in(comment.lexeme.text).is_empty())
  (sides, input_offset) = match planted {
    [only] => (input.sides_at(only.place), only.span.start)
    else => (Sides { left: none, right: none }, 0)
  }

  Sighting { fault, sides, detail, input_offset, output_offset: 0 }
}
