// Each step is given as its outputs, after a "!" if it failed.
fn blocker_among(lines: [Str], path: Str) -> Size? {
  steps = lines.map(line => {
    Step { name: "s", run: "", outputs: line.trim_prefix("!").words().map(word => "{word}") }
  })

  endings = lines.map(line => if line.starts_with("!") { Ending.failed } else { :succeeded(Map()) })
  expect steps.any(step => step.outputs.has(path))
  blockers_of(steps, endings).get(path)
}

test "of a file and a folder at one path, the earlier keeps it" {
  folder = each("a/", "a/b", "a/b/c/")
  expect blocker_among(["a", folder], "a") is none and blocker_among(["a", folder], folder) == 0
  expect blocker_among([folder, "a"], "a") == 0 and blocker_among([folder, "a"], folder) is none
}

test "a file that lost its path keeps nobody out of the folder" {
  expect blocker_among(["a/", "a", "a/ a/b"], each("a/", "a/b")) is none
}

test "a failed step is in the way of what no earlier step has in its folder" {
  lines = ["a/b/ a/c/d", "!a/", "a/ a/b/ a/b/x a/c/ a/c/d a0"]
  expect blocker_among(lines, each("a/b/x", "a/c/")) == 1
  expect blocker_among(lines, each("a/", "a/b/", "a/c/d", "a0")) is none
}

test "a failed step is in the way even if an earlier step owns its folder" {
  expect blocker_among(["a/", "!a/", "a/b/c"], "a/b/c") == 1
}

test "of several steps that are in the way, the first is named" {
  expect blocker_among(["a/b", "!a/", "a/b/c"], "a/b/c") == 0
  expect blocker_among(["!a/", "a/b", "a/b/c"], "a/b/c") == 0
  expect blocker_among(["!a/b/", "!a/", "a/b/c"], "a/b/c") == 0
}
