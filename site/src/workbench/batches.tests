import ../benches { batch }
import ../inputs { ending, opening_and_b }

test "batches get different names, and an edited one keeps its place" {
  var bench = Workbench {}
  for _ in 0..3 { bench.put_batch(batch("a", opening_and_b)) }
  bench.put_batch(batch("a", ending), replacing: batch("a", opening_and_b))
  expect bench.batches.map(each_batch => "{each_batch.name}") == ["a", "a (2)", "a (3)"]
  expect bench.batches[0] == batch("a", ending)
}

test "an edit of a batch that has changed meanwhile is added beside it" {
  var bench = Workbench {}
  bench.put_batch(batch("a", ending))
  bench.put_batch(batch("a", "mended"), replacing: batch("a", opening_and_b))
  expect bench.batches == [batch("a", ending), batch("a (2)", "mended")]
}
