import ./documents { Refusal }
import ./faults { Fault }
import ./reports { Finding }
import ./toy { read_free }

fn trial(text: Text, format: Formatter) -> List<Finding> {
  original = read_free(text)
  var bench = Bench(0, original, Options { comments: [], max_width: 20 }), tally = Tally()
  bench.run_trial(original, [], :undisturbed, edit tally, format, read_free)
  tally.findings()
}

// The formatter turns each version into the next. It refuses to make "!", and leaves any other
// text alone, such as a line that's been broken to see if that's legal.
fn run_script(script: Text) -> List<Finding> {
  versions = script.split('|').map(version => "{version}")
  trial(versions[0], text => {
    at = versions.find_where(version => version == text) else return text
    next = versions[min(at + 1, versions.size - 1)]
    if next == "!" { fail Refusal { reason: "no" } }
    next
  })
}

// Returns each fault with the pass that showed it.
fn scripted(script: Text) -> List<(Fault, Int)> {
  run_script(script).map(finding => (finding.fault, finding.example.number))
}

test scripted {
  "a = b"                    => []
  "a=b|a = b"                => []
  "a=b|a =b|a = b"           => [(:settles_late, 2)]
  "a=b|a = b|a=b"            => [(:oscillates, 3)]
  "a=b|a =b|a= b|a = b|a =b" => [(:oscillates, 4)]
  "a=b|a ="                  => [(:token_lost, 1)]
  "a#c|a #c|a"               => [(:comment_lost, 2), (:settles_late, 2)]
  "a|A|a "                   => [(:token_changed, 1), (:settles_late, 2)]
  "a#c|a #c|a  #c|a   #c|a"  => [(:comment_lost, 4), (:settles_late, 4)]
  "a;|a|a ;"                 => [(:token_lost, 1), (:token_added, 2), (:settles_late, 2)]
  "a|!"                      => [(:input_refused, 1)]
  "a|a |!"                   => [(:output_refused, 2)]
  "'a'|'a"                   => [(:unreadable_output, 1)]
  "aaaaaa\nbbbbbb cccccccc|aaaaaa bbbbbb cccccccc" => [(:long_line, 1)]
}

// Returns the worst finding's input and output, with a ^ where it says to look in each.
fn pointed_at(script: Text) -> (Text, Text?) {
  worst = run_script(script)[0]
  output = worst.example.output.map(text => marked(text, worst.output_offset))
  (marked(worst.example.input, worst.input_offset), output)
}

fn marked(text: Text, offset: Size) -> Text { "{text[..offset]}^{text[offset..]}" }

test pointed_at {
  "a=b;|a =b;|a = ;"                                 => ("a =^b;", "a = ^;")
  "a=b|a =b|a = b"                                   => ("a =^b", "a =^ b")
  "a # own|!"                                        => ("^a # own", none)
  "aaaaaa\n  bbbbbb cccccccc|aaaaaa bbbbbb cccccccc" => ("aaaaaa\n  bbbbbb ^cccccccc", "aaaaaa bbbbbb ^cccccccc")
}

test "a formatter that never repeats itself is stopped at the limit" {
  var calls = 0
  findings = trial("a", text => {
    calls += 1
    "{text}\n"
  })

  expect findings.map(finding => finding.detail) == ["each of 8 passes gave a new text"]
  expect calls == 8
}

test "a refusal with no planted comment is filed under the whole text" {
  findings = trial("[ /* own */ ]", _ => fail Refusal { reason: "no" })
  expect findings.map(finding => "{finding.sides}") == ["between the start and the end"]
}

test "a line isn't too long if the formatter would refuse it broken" {
  expect trial("aaaaaa bbbbbb cccccccc", text => {
    if text.contains("\n") { fail Refusal { reason: "one line only" } }
    text
  }).is_empty()
}

// Things besides its two tokens that can make a formatter refuse a line break.
type Objection = after_comment | any_comment | indented | no_brackets | whole_output

fn Objection.applies(self, text: Str) -> Bool {
  match self {
    :after_comment => text.contains("*/\n")
    :any_comment => text.has('\n') and text.contains("/*")
    :indented => text.has('\n') and text.starts_with(" ")
    :no_brackets => text.has('\n') and not text.has('(')
    :whole_output => text.has('!')
  }
}

type Slot = Int where 0 <= it <= 4

// A line that's too long.
data Overlong { is_indented: Bool, has_brackets: Bool, is_garbled: Bool, comment_at: Slot? }

fn Overlong.line(self) -> Text {
  var words: List<Text> = ["aaaaaaa", "aaaaaaa", "aaaaaaa", if @is_garbled { "!" } else { ";" }]
  if @comment_at is some(at) { words.insert(at, "/* c */") }
  if @has_brackets { words.push("()") }
  if @is_indented { words.insert(0, "") }
  words.join(" ")
}

// Runs a trial for each output on one bench, and returns what the last one finds.
fn last_findings(outputs: [Overlong], objection: Objection) -> List<Finding> {
  sample = read_free("a b c d")
  var bench = Bench(0, sample, Options { comments: [], max_width: 20 }), tally = Tally()
  for output in outputs {
    tally = Tally()
    bench.run_trial(sample, [], :undisturbed, edit tally, text => {
      if text == sample.text { return output.line() }
      if objection.applies(text) { fail Refusal { reason: "no" } }
      "{text}"
    }, read_free)
  }

  tally.findings()
}

test "what a trial finds doesn't depend on the one before it" (earlier: Overlong, later: Overlong) {
  objection = each(Objection.all)
  expect last_findings([earlier, later], objection) == last_findings([later], objection)
}
