test "a renewal works out only what's new, and forgets what wasn't needed" {
  memo: Memo<Int> = Map.of_pairs([("asked", 1), ("kept", 2), ("stale", 3)])
  var renewal = Renewal(memo)
  expect renewal.answer("asked", () => panic("it's known")) == 1
  expect renewal.answer("new", () => 4) == 4 and renewal.answer("new", () => 5) == 4
  for key in ["kept", "never learned"] { renewal.keep(key) }
  expect renewal.finish() == Map.of_pairs([("asked", 1), ("kept", 2), ("new", 4)])
}

test "the edition covers all of the program's code that screening and comparing use" {
  imports =
    analysis_sources().join("").lines().filter_map(line => copy line.strip_prefix("import "))
  expect imports.has("./words \{ Words }")
  expect not imports.any(path => path.starts_with("../") or path.starts_with("/"))
}
