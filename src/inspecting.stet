// Finds the faults of one pass, in its tokens, its comments and its lines.

import ./alignments { Pair }
import ./comment_changes
import ./documents { BadTokens, Document }
import ./entry_changes { Changes }
import ./faults { Sighting }
import ./long_lines { Page }
import ./mentions { CommentRules }
import ./options { Options }
import ./planting { Markers }
import ./traveling
import ./trial_rules { is_excusable, is_faithful }

pub data Inspection { sightings: List<Sighting>, is_reordered: Bool }

// `can_break` says whether the output can be broken before the meaningful token at a position.
pub fn inspect(
  input: Document,
  output: Document,
  markers: Markers,
  options: Options,
  can_break: fn(Size) -> Bool fails BadTokens,
) -> Inspection {
  claim if succeeds and result.sightings.is_empty() {
    is_excusable(input, output, markers, options)
  }

  claim if succeeds and options.max_width is none {
    if is_faithful(input, output, markers, options) { result.sightings.is_empty() }
  }

  // Nothing that's found in the tokens, the comments or the lines is left out.
  claim if succeeds {
    every entry_changes.compare returned changes {
      every each in changes.tokens.sightings { result.sightings.has(each) }
    }
  }

  claim if succeeds {
    every comment_changes.compare returned found {
      every each in found { result.sightings.has(each) }
    }
  }

  claim if succeeds {
    every traveling.compare returned found {
      every each in found { result.sightings.has(each) }
    }
  }

  claim if succeeds {
    every long_lines.find returned lines {
      every line in lines {
        any each in result.sightings {
          each.fault == :long_line and each.sides == output.sides_at(line.missed_break)
        }
      }
    }
  }

  allowed = options.allowed
  Changes { tokens, reordering } = entry_changes.compare(input, output, allowed, options.brackets)
  rules = CommentRules { markers, allowed, pins_to_lines: options.pins_comments_to_lines }
  comments = match reordering {
    some(runs) => traveling.compare(input, output, tokens, runs, rules)
    none => comment_changes.compare(input, output, tokens.survivors, rules, tokens.lookalikes)
  }

  var sightings = tokens.sightings + comments
  if options.max_width is some(max_width) {
    page = Page { max_width, tab_width: options.tab_width }
    lines = long_lines.find(output, page, can_break)
    for line in lines {
      input_offset = source_offset(input, tokens.survivors, line.missed_break)
      sightings.push(line.sighting(output, page, input_offset))
    }
  }

  Inspection { sightings, is_reordered: reordering is not none }
}

// Returns where in the input to look for the output's token at `position`.
fn source_offset(input: Document, survivors: [Pair], position: Size) -> Size {
  nearest = survivors.get(survivors.partition_point(pair => pair.output < position))
  input.offset_of(nearest?.input else input.code.size)
}
