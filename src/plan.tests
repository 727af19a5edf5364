fn declaring(outputs: [Text]) -> Step { Step { name: "s", run: "true", outputs } }

test "paths are sorted by their bytes, and not by folder, case, number or UTF-16 unit" {
  sorted: List<Text> = ["B", "a-b", "a.b", "a/b", "a10", "a9", "z", "é", "\u{FF5E}", "\u{1F600}"]
  expect outputs_of([declaring(sorted.reversed())]).map(output => output.path) == sorted
}

test "a path that's declared twice belongs to the first step" {
  expect outputs_of([declaring(["b", "b"]), declaring(["b", "a"])])
    == [Output { path: "a", step: 1 }, Output { path: "b", step: 0 }]
}

expect outputs_of([]).is_empty()
