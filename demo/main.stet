// Checks a formatter that has three bugs, and then the same one without them.

import behave
import ./conf

const samples: List<Text> = [
  "# The front door\nname = 'gate';\n\nbanned = [];\nports = [80, 443,];  # public\n",
  "hosts = ['alder', 'birch', 'cottonwoods', ['elm', 'fir'], 'hazel'];",
  "banner = 'No formatter could make this string fit on one line';",
]

const options = behave.Options {
  comments: [:line("#")],
  max_width: conf.max_width,
  allowed: [:optional_before("comma", "close")],
}

fn check_with(bugs: [conf.Bug]) -> behave.Report {
  behave.check(samples, text => conf.format(text, bugs), conf.tokenize, options)
}

fn main() {
  Console.print("The first draft: {check_with(conf.Bug.all)}")
  Console.print("\nOnce it's mended: {check_with([])}")
}
