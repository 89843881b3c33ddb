import ./rules/stitch { stitch }
import ./sample

test "a call's row names both parties" {
  bench = sample.bench()
  rows = calls(stitch(bench.input(), bench.tariff))
  expect rows[0].caller == "02079460112" and rows[0].called == "01314960045"
}
