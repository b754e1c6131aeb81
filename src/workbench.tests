fn after(lines: [Text]) -> Workbench {
  var bench = Workbench()
  for line in lines { _ = bench.enter(line) }
  bench
}

fn matchers_after(lines: [Text]) -> Text { syntax.write(after(lines).matchers) }

test "matchers are added in order, even for a label that's named like a command" {
  expect matchers_after(["a=1", "", "b!=2, c^=3", "show", "quit = 4"]) == "a=1, b!=2, c^=3, quit=4"
}

test "a line with a mistake adds none of its matchers" {
  var bench = after(["a=1"])
  expect bench.enter(each("b=2, c", "quit now")) fails Refusal { .. }
  expect bench == after(["a=1"])
}
