// Formats one version of a sample until it settles, and inspects every pass.

import ./alignments { Pair }
import ./callbacks { Formatter, Reader }
import ./comment_changes { CommentRules }
import ./documents { BadTokens, Document, Refusal }
import ./editing { Edit }
import ./endings
import ./entry_changes { Changes }
import ./faults { Fault, Sighting }
import ./line_breaks { KnownBreaks }
import ./long_lines { Page }
import ./options { Options }
import ./passes { format_repeatedly }
import ./planting { Markers }
import ./reports { Disturbance, Finding, Pass, Tally }
import ./traveling
import ./trial_rules {
  adds_real_examples, behaves, has_all_seen, is_excusable, is_faithful, settled_output,
}

// What the trials of one sample share.
pub type Bench {
  pub readonly original: Document,
  pub readonly markers: Markers,
  pub readonly options: Options,
  sample: Size,
  breaks: KnownBreaks,
}

pub fn Bench.new(sample: Size, take original: Document, options: Options) -> Bench {
  breaks = KnownBreaks(original, options.continuations)
  Bench { markers: Markers(original.text), original, sample, options, breaks }
}

// `edits` are those that made `start` from the sample.
pub fn Bench.run_trial(
  edit self,
  start: Document,
  edits: [Edit],
  disturbance: Disturbance,
  edit tally: Tally,
  format: Formatter,
  read: Reader,
) fails BadTokens {
  proved require start.code == @original.code

  claim if succeeds { has_all_seen(tally, old tally) }
  claim if succeeds and tally.is_clean() {
    settled_output(start, format, read) is some(output)
      and is_excusable(start, output, @markers, @options)
  }

  // A formatter that behaves can only be blamed for a long line, whether or not it may sort.
  claim if succeeds and (old tally).is_clean() and @options.max_width is none {
    if behaves(start, @markers, @options, format, read) { tally.is_clean() }
  }

  claim if succeeds { tally.trials == old tally.trials + 1 }
  claim if succeeds { adds_real_examples(tally, old tally, format) }

  tally.start_trial(edits)
  history = format_repeatedly(start, @options.max_passes, format, read)
  versions = history.versions
  var is_reordered = false
  for number in 1..versions.size {
    invariant has_all_seen(tally, old tally)
    invariant tally.trials == old tally.trials + 1
    invariant adds_real_examples(tally, old tally, format)
    invariant if number == 1 { tally.is_clean() == (old tally).is_clean() }
    invariant if number == 2 and tally.is_clean() {
      is_excusable(versions[0], versions[1], @markers, @options)
    }

    invariant if number == 2 and (old tally).is_clean() and @options.max_width is none {
      if is_faithful(versions[0], versions[1], @markers, @options) { tally.is_clean() }
    }

    input = versions[number - 1]
    output = versions[number]
    is_refused = number == versions.size - 1 and history.ending is :refused(_)
    seen = @inspect(input, output, is_refused, format, read)
    pass = Pass { sample: @sample, disturbance, number, input: input.text, output: output.text }
    tally.add_all(pass, seen.sightings)
    if seen.is_reordered { is_reordered = true }
  }

  if is_reordered { tally.count_reordered_trial() }
  if endings.judge(history, @markers, @sample, disturbance) is some((pass, sighting)) {
    tally.add(pass, sighting)
  }
}

pub data Inspection { sightings: List<Sighting>, is_reordered: Bool }

// `is_refused` says whether the formatter went on to refuse this output.
fn Bench.inspect(
  edit self,
  input: Document,
  output: Document,
  is_refused: Bool,
  format: Formatter,
  read: Reader,
) -> Inspection {
  claim if succeeds and result.sightings.is_empty() {
    is_excusable(input, output, @markers, @options)
  }

  claim if succeeds and @options.max_width is none {
    if is_faithful(input, output, @markers, @options) { result.sightings.is_empty() }
  }

  // Nothing that's found in the tokens, the comments or the lines is left out.
  claim if succeeds {
    every entry_changes.compare returned changes {
      every each in changes.tokens.sightings { result.sightings.has(each) }
    }
  }

  claim if succeeds {
    every comment_changes.compare returned found {
      every each in found { result.sightings.has(each) }
    }
  }

  claim if succeeds {
    every traveling.compare returned found {
      every each in found { result.sightings.has(each) }
    }
  }

  claim if succeeds {
    every long_lines.find returned lines {
      every line in lines {
        any each in result.sightings {
          each.fault == :long_line and each.sides == output.sides_at(line.missed_break)
        }
      }
    }
  }

  allowed = @options.allowed
  Changes { tokens, reordering } = entry_changes.compare(input, output, allowed, @options.brackets)
  rules = CommentRules {
    markers: @markers,
    allowed,
    pins_to_lines: @options.pins_comments_to_lines,
  }

  comments = match reordering {
    some(runs) => traveling.compare(input, output, tokens, runs, rules)
    none => comment_changes.compare(input, output, tokens.survivors, rules, tokens.lookalikes)
  }

  var sightings = tokens.sightings + comments
  if @options.max_width is some(max_width) {
    page = Page { max_width, tab_width: @options.tab_width }
    lines = long_lines.find(output, page, position => {
      @breaks.can_break(output, is_refused, position, format, read)
    })

    for line in lines {
      input_offset = source_offset(input, tokens.survivors, line.missed_break)
      sightings.push(line.sighting(output, page, input_offset))
    }
  }

  Inspection { sightings, is_reordered: reordering is not none }
}

// Returns where in the input to look for the output's token at `position`.
fn source_offset(input: Document, survivors: [Pair], position: Size) -> Size {
  nearest = survivors.get(survivors.partition_point(pair => pair.output < position))
  input.offset_of(nearest?.input else input.code.size)
}
