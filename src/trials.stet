// Runs a trial, which formats one version of a sample and tallies the faults of every pass.

import ./callbacks { Formatter, Reader }
import ./documents { BadTokens, Document }
import ./editing { Edit }
import ./endings
import ./inspecting { inspect }
import ./line_breaks { KnownBreaks }
import ./options { Options }
import ./passes { format_repeatedly }
import ./planting { Markers }
import ./reports { Disturbance, Pass, Tally }
import ./trial_rules {
  adds_real_examples, behaves, has_all_seen, is_excusable, is_faithful, settled_output,
}

// What the trials of one sample share.
pub type Bench {
  pub readonly original: Document,
  pub readonly markers: Markers,
  pub readonly options: Options,
  sample: Size,
  breaks: KnownBreaks,
}

pub fn Bench.new(sample: Size, take original: Document, options: Options) -> Bench {
  breaks = KnownBreaks(original, options.continuations)
  Bench { markers: Markers(original.text), original, sample, options, breaks }
}

// `edits` are those that made `start` from the sample.
pub fn Bench.run_trial(
  edit self,
  start: Document,
  edits: [Edit],
  disturbance: Disturbance,
  edit tally: Tally,
  format: Formatter,
  read: Reader,
) fails BadTokens {
  proved require start.code == @original.code

  claim if succeeds { has_all_seen(tally, old tally) }
  claim if succeeds and tally.is_clean() {
    settled_output(start, format, read) is some(output)
      and is_excusable(start, output, @markers, @options)
  }

  // A formatter that behaves can only be blamed for a long line, whether or not it may sort.
  claim if succeeds and (old tally).is_clean() and @options.max_width is none {
    if behaves(start, @markers, @options, format, read) { tally.is_clean() }
  }

  claim if succeeds { tally.trials == old tally.trials + 1 }
  claim if succeeds { adds_real_examples(tally, old tally, format) }

  tally.start_trial(edits)
  history = format_repeatedly(start, @options.max_passes, format, read)
  versions = history.versions
  var is_reordered = false
  for number in 1..versions.size {
    invariant has_all_seen(tally, old tally)
    invariant tally.trials == old tally.trials + 1
    invariant adds_real_examples(tally, old tally, format)
    invariant if number == 1 { tally.is_clean() == (old tally).is_clean() }
    invariant if number == 2 and tally.is_clean() {
      is_excusable(versions[0], versions[1], @markers, @options)
    }

    invariant if number == 2 and (old tally).is_clean() and @options.max_width is none {
      if is_faithful(versions[0], versions[1], @markers, @options) { tally.is_clean() }
    }

    input = versions[number - 1]
    output = versions[number]
    is_refused = number == versions.size - 1 and history.ending is :refused(_)
    seen = inspect(input, output, @markers, @options, position => {
      @breaks.can_break(output, is_refused, position, format, read)
    })

    pass = Pass { sample: @sample, disturbance, number, input: input.text, output: output.text }
    tally.add_all(pass, seen.sightings)
    if seen.is_reordered { is_reordered = true }
  }

  if is_reordered { tally.count_reordered_trial() }
  if endings.judge(history, @markers, @sample, disturbance) is some((pass, sighting)) {
    tally.add(pass, sighting)
  }
}
