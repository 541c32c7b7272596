fn measured(from: F64, to: F64, found: Measurement) -> Draft {
  var piece = Draft.new(Interval { from, to, shape: :inner })
  piece.record(found)
  piece
}

const rough = Measurement { area: 2.0, error: 0.5, points: 33, is_spent: false }

fn places_after_split(edit pieces: List<Draft>, take places: List<Size>) -> List<Size> {
  var splits = List<Split>()
  split_chosen(edit pieces, edit places, edit splits, is_unclear: false)
  places
}

test "halves share the effort that went into their piece, and wait to be measured" {
  var pieces: List<Draft> = [measured(0.0, 1.0, rough)]
  expect places_after_split(edit pieces, [0]) == [0, 1]
  expect pieces.map(p => (p.from, p.to, p.evaluations)) == [(0.0, 0.5, 16), (0.5, 1.0, 17)]
  expect pieces.all(piece => piece.state is :waiting and piece.area.is_nan())
}

test "a piece that's too narrow to split keeps its area and its error" {
  narrow = measured(1.0, 1.0 + 1e-15, rough)
  var pieces: List<Draft> = [narrow]
  expect places_after_split(edit pieces, [0]).is_empty()
  expect pieces == [Draft { ..narrow, state: :spent }]
}

test "the pieces that aren't chosen stay in order around the halves" {
  var pieces = List.filled_by(5, at => measured(F64(at), F64(at + 1), rough))
  expect places_after_split(edit pieces, [1, 3]) == [1, 2, 4, 5]
  expect pieces.map(piece => piece.from) == [0.0, 1.0, 1.5, 2.0, 3.0, 3.5, 4.0]
}

test "totals keep apart the error that splitting can't reduce" {
  pieces = [
    measured(0.0, 1.0, rough),
    measured(1.0, 2.0, Measurement { ..rough, error: 4.0, is_spent: true }),
    measured(2.0, 3.0, Measurement { ..rough, area: -1.0, error: 0.25 }),
  ]

  var open_errors = List<Row>()
  expect Totals.of(pieces, edit open_errors) == Totals {
    area: 3.0,
    unsigned_area: 5.0,
    error: 4.75,
    spent_error: 4.0,
    open_error: 0.75,
    worst_open_error: 0.5,
    open_count: 2,
  }

  expect open_errors[0][..4] == [0.5, no_error, 0.25, no_error]
}
