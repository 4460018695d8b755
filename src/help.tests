import ./reading

test "the help's sample is a menu with no problems" {
  found = reading.read(sample.map(line => line.0).join("\n"))
  expect found.problem_rows().is_empty() and found.entries.size == 3
}
