fn measured(from: F64, to: F64, found: Measurement) -> Draft {
  var piece = Draft.new(Interval { from, to, shape: :inner })
  piece.record(found)
  piece
}

const rough = Measurement { area: 2.0, error: 0.5, points: 33, is_spent: false }

test "halves share the effort that went into their piece, and wait to be measured" {
  var pieces = List<Draft>()
  measured(0.0, 1.0, rough).add_halves(edit pieces)
  expect pieces.map(p => (p.from, p.to, p.evaluations)) == [(0.0, 0.5, 16), (0.5, 1.0, 17)]
  expect pieces.all(piece => piece.is_waiting() and piece.area.is_nan())
}

test "a piece that's too narrow to split keeps its area and its error" {
  narrow = measured(1.0, 1.0 + 1e-15, rough)
  var pieces = List<Draft>()
  narrow.add_halves(edit pieces)
  expect pieces == [Draft { ..narrow, state: :spent }]
}

test "totals keep apart the error that splitting can't reduce" {
  pieces = [
    measured(0.0, 1.0, rough),
    measured(1.0, 2.0, Measurement { ..rough, error: 4.0, is_spent: true }),
    measured(2.0, 3.0, Measurement { ..rough, area: -1.0, error: 0.25 }),
  ]

  expect Totals.of(pieces) == Totals {
    area: 3.0,
    error: 4.75,
    spent_error: 4.0,
    open_error: 0.75,
    worst_open_error: 0.5,
    open_count: 2,
  }
}
