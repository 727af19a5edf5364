fn parse_declaring(first: Str, second: Str) -> List<Step> {
  parse(json.encode([first, second].map(path => Step { name: "s", run: "true", outputs: [path] })))
}

test "steps are read in the order that they're listed" {
  source = `[{"name":"b","run":"make b","outputs":["y","x"]}, {"name":"a","run":"","outputs":[]}]`
  expect parse(source) == [
    Step { name: "b", run: "make b", outputs: ["y", "x"] },
    Step { name: "a", run: "", outputs: [] },
  ]
}

test "a missing or misspelled field is refused" {
  source = each(
    "",
    `[{"name":"a","run":"true"}]`,
    `[{"name":"a","run":"true","outputs":[],"output":["x"]}]`,
  )
  expect parse(source) fails :malformed(_)
}

expect parse_declaring("a", "../b") fails :invalid_path("../b")
expect parse_declaring("a/b/c", "a") fails :file_and_folder("a")
expect parse_declaring("a/b", "a/b/c") fails :file_and_folder("a/b")
expect parse_declaring("a", "ab/c") succeeds
expect parse_declaring("a", "a") succeeds
expect parse_declaring("a/", "a") fails :file_and_folder("a")
expect parse_declaring("a", "a/b/") fails :file_and_folder("a")
expect parse_declaring("a/", "a/b") succeeds
expect parse_declaring("a/", "a/") succeeds
