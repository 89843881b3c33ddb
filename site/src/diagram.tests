import ./rules/examples { piece, short_peak }
import ./rules/fragments { Record }
import ./rules/stitch { Input, stitch }

fn drawn(records: List<Record>) -> List<Text> {
  outcome = stitch(Input { records }, short_peak)
  pieces(outcome.calls[0], outcome.repeats).map(found => "{found.label} {found.kind.name}")
}

test "a run of missing fragments is one piece" {
  expect drawn([piece(900_000, 0, 5)])
    == ["#1–899999 missing", "#900000 present", "#900001… to_come"]
}

test "rival versions, and a fragment that starts at the wrong time, are marked" {
  expect drawn([piece(1, 0, 5), piece(1, 0, 6), piece(2, 5, 5, is_last: true)])
    == ["#1 disputed", "#1 disputed", "#2 present"]
  expect drawn([piece(1, 0, 5), piece(2, 50, 5, is_last: true)]) == ["#1 present", "#2 disputed"]
}

test "a huge call is drawn in short" {
  labels = drawn(List.filled_by(20_000, i => piece(i + 1, i * 5, 5, is_last: i == 19_999)))
  expect labels[99..] == ["#100 present", "19900 more present"]
}
