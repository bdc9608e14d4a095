// What the user says about her language, and how hard to test.

import ./allowances { Allowance }
import ./long_lines { Columns, TabWidth }
import ./planting { CommentStyle }

// It takes a second pass to see whether the first one's output stays the same.
pub type PassLimit = Size where it >= 2

pub data Options {
  // This has no default, so that comments can't go untested by accident. Write [] if the language
  // has none.
  comments: List<CommentStyle>,

  // The longest line that the formatter aims for. With none, lines aren't measured.
  max_width: Columns? = none,
  tab_width: TabWidth = 4,

  // Other ways to break a line than an LF, such as " \\\n" or "\r\n". Each has to end in LF.
  continuations: List<Text> = [],

  // Pairs of opening and closing kinds, which `:any_order` needs in order to find entries.
  brackets: List<(Text, Text)> = [],

  allowed: List<Allowance> = [],

  // Whether it's a fault to move a comment from after code to the start of a line, or back.
  pins_comments_to_lines: Bool = false,

  // How many times a text is formatted before it's reported as one that keeps changing.
  max_passes: PassLimit = 8,

  // How many times each sample is disturbed at random. The same seed gives the same disturbances.
  random_rounds: Size = 20,
  seed: Int = 0,

  // Whether to put back the gaps of each finding's example that it doesn't need.
  trims_examples: Bool = false,
}
