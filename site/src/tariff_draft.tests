test "a tariff comes back from its draft unchanged" {
  periods = [
    Period { weekdays: [5, 6], from: 0, to: 60 },
    Period { weekdays: [0], from: 3660, to: day_seconds },
  ]
  tariff = Tariff {
    schedule: Schedule { periods: periods.list(), holidays: [20_822] },
    rounding: Rounding { first: 30, next: 6, carrier: :first_line },
    tolerance: 9,
  }

  draft = TariffDraft.of(tariff)
  expect draft.holidays == ["2027-01-04"] and draft.finish() == tariff
}
