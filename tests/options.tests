// Checks, from outside the package, that each option has its effect.

import behave { Options }
import sim
import tasks
import ./helpers { texts_tried, unchanged }
import ../src/toy

const plain = Options { comments: [:line("#")] }
const sample = "k = [a, b, c, d, e, f, g, h];"

test "the same seed gives the same disturbances, and each other seed gives its own" {
  seeds = [0, 1, 2, -1, 1 << 32, Int.min_value(), Int.max_value()]
  runs = seeds.map(seed => texts_tried([sample], toy.tokenize, Options { ..plain, seed }))
  expect runs == seeds.map(seed => texts_tried([sample], toy.tokenize, Options { ..plain, seed }))
  expect Set.of(runs).size == seeds.size
}

test "the seed changes nothing but the random rounds" (seed: Int) {
  fixed = Options { ..plain, random_rounds: 0 }
  expect texts_tried([sample], toy.tokenize, Options { ..fixed, seed })
    == texts_tried([sample], toy.tokenize, fixed)
}

test "each sample gets random disturbances of its own" {
  once = Set.of(texts_tried([sample], toy.tokenize, plain))
  twice = Set.of(texts_tried([sample, sample], toy.tokenize, plain))
  expect twice.has_all(once) and twice.size > once.size
}

fn trials_with(random_rounds: Size) -> Size {
  options = Options { ..plain, random_rounds }
  behave.check([sample], unchanged, toy.tokenize, options).trials
}

test "each random round adds a respaced trial and a mixed one, unless it draws no edits" {
  added = List.filled_by(30, rounds => trials_with(rounds + 1) - trials_with(rounds))
  expect added.all(trials => 0 <= trials <= 2)
  expect added.chunks(5).all(rounds => rounds.has(2))
}

test "the defaults are the README's" {
  expect (plain.tab_width, plain.max_passes, plain.random_rounds, plain.seed) == (4, 8, 20, 0)
  expect plain.max_width is none and plain.allowed.is_empty() and not plain.pins_comments_to_lines
  expect plain.continuations.is_empty() and plain.brackets.is_empty() and not plain.trims_examples
}

// Returns what's said of a formatter that aims for 12 columns, and always writes `line`.
fn overflow(line: Text, tab_width: behave.TabWidth) -> List<Text> {
  options = Options { comments: [], max_width: 12, tab_width }
  report = behave.check([line], _ => line, toy.tokenize, options)
  report.findings.map(finding => "{finding.detail.cut_text(" could").0}")
}

test overflow {
  "\t\ta b c d", 2   => []
  "\t\ta b c d", 3   => ["a line of 13 columns"]
  "\t\ta b c d", 4   => ["a line of 15 columns"]

  // A tab goes to the next stop, counted from the start of the line.
  "a\tb\tc", 4       => []
  "a\tb\tc", 8       => ["a line of 17 columns"]
  "   a\tbb\tcc", 5  => []
  "   aa\tbb\tcc", 5 => ["a line of 17 columns"]
}

// Returns none if the options can't be made, as they can't with a tab width of 0.
fn with_tab_width(tab_width: Int, max_width: behave.Columns) -> Options? {
  sim.allow_panics(1)
  tasks.isolated(() => Options { comments: [], max_width, tab_width }) catch _ { return none }
}

test "a huge tab width is ruled out, and doesn't panic in the middle of a check" {
  expect with_tab_width(1 << 55, 10) is none
}

test "any widths are either ruled out at once, or measured" (
  drawn: Int,
  max_width: behave.Columns,
  tabs: u8,
) {
  tab_width = each(drawn, 0, 1, 1000, 1001)
  options = with_tab_width(tab_width, max_width)
  expect (options is not none) == (1 <= tab_width <= 1000)

  chosen = Options { ..(options else return), random_rounds: 0 }
  line = "a\t{"\t".repeat(tabs)}b"
  report = behave.check([line], _ => line, toy.tokenize, chosen)
  expect report.findings.all(finding => finding.fault == :long_line)
  if (Int(tabs) + 1) * tab_width > max_width { expect not report.is_clean() }
}

test "without a limit, no line is too long" {
  line = "a ".repeat(200)
  expect behave.check([line], _ => line, toy.tokenize, Options { comments: [] }).is_clean()
}

// Returns what's said of a formatter that adds a line break on each pass, until there are ten.
fn ending(max_passes: behave.PassLimit) -> Text {
  report = behave.check(
    ["a"],
    text => if text.count("\n") < 10 { "{text}\n" } else { text },
    toy.tokenize,
    Options { comments: [], max_passes },
  )

  report.findings.filter(finding => finding.example.disturbance == :undisturbed)[0].detail
}

test ending {
  2  => "each of 2 passes gave a new text"
  10 => "each of 10 passes gave a new text"
  11 => "the output only stays the same after 10 passes"
}
