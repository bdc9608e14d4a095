fn seen(fault: Fault, left: Text) -> Sighting {
  sides = Sides { left, right: none }
  Sighting { fault, sides, detail: "see here", input_offset: 0, output_offset: 0 }
}

fn pass_on(input: Text, disturbance: Disturbance = :respaced) -> Pass {
  Pass { sample: 0, disturbance, number: 1, input, output: "out\n" }
}

test "a finding counts each trial once, and keeps the simplest example" {
  var tally = Tally()
  for pass in [
    pass_on("a"),
    pass_on("long", :one_comment),
    pass_on("bb", :one_comment),
    pass_on("", :mixed),
  ] {
    tally.start_trial([])
    tally.add(pass, seen(:comment_lost, "["))
    tally.add(pass, seen(:comment_lost, "["))
  }

  expect tally.findings().map(each => (each.count, each.example.input)) == [(4, "bb")]
}

test "a finding remembers the edits of its example's trial" {
  var tally = Tally()
  for input in ["long", "bb", "longer"] {
    tally.start_trial([Edit { gap: 0, filler: input }])
    tally.add(pass_on(input), seen(:comment_lost, "["))
    if input == "long" { tally.add(pass_on(input), seen(:comment_lost, "]")) }
  }

  expect tally.findings().map(each => tally.edits_behind(each)[0].filler) == ["bb", "long"]
}

test "an earlier pass is a simpler example than a shorter input" {
  var tally = Tally()
  tally.add(Pass { ..pass_on("a"), number: 2 }, seen(:comment_lost, "["))
  tally.add(pass_on("long"), seen(:comment_lost, "["))
  expect tally.findings().map(each => each.example.input) == ["long"]
}

test "findings are grouped by their sides, with the worst group first" {
  var tally = Tally()
  tally.start_trial([])
  tally.add(pass_on("a"), seen(:comment_moved, "="))
  tally.add(pass_on("b"), seen(:long_line, "["))
  tally.add(pass_on("c"), seen(:token_lost, "["))
  report = Report { findings: tally.findings(), trials: tally.trials, gaps: 3, planted_gaps: 2 }
  expect report.findings.map(each => each.fault) == [:token_lost, :long_line, :comment_moved]
  expect "{report}" == """
    3 findings in 1 trial. Comments were planted in 2 of 3 gaps.

    between [ and the end
      token lost, in 1 trial: see here
        samples[0] respaced, pass 1
        in:  `c`
        out: `out\\n`
      long line, in 1 trial: see here
        samples[0] respaced, pass 1
        in:  `b`
        out: `out\\n`

    between = and the end
      comment moved, in 1 trial: see here
        samples[0] respaced, pass 1
        in:  `a`
        out: `out\\n`
    """
}

test "an excerpt of a long text is cut between characters" {
  expect excerpt("é".repeat(100), 100) == "…`{"é".repeat(29)}`…"
}
