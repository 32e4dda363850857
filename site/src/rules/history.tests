// Here a moment is just a number.

fn make(edit history: History<Int>, kind: Kind, before: Int) {
  history.begin(Stroke { kind, before })
  history.count(kind)
}

test "the last 20 strokes can be taken back, put back, and taken back again" {
  var history = History<Int>.new()
  for before in 1..=22 { make(edit history, :piping, before) }
  for _ in 0..2 {
    for before in reverse 3..=22 { expect history.take_back(100 + before) == before }
    expect history.take_back(0) is none
    for before in 3..=22 { expect history.put_back() == 100 + before }
    expect history.put_back() is none
  }
}

test "only a stroke that counts ends the chance to put back, or pushes out the oldest" {
  var history = History<Int>.new()
  for before in 1..=20 { make(edit history, :piping, before) }
  history.begin(Stroke { kind: :melting, before: 21 })
  expect history.take_back(22) == 20 and history.made[0].before == 1
  history.count(:melting)
  history.begin(Stroke { kind: :piping, before: 23 })
  history.count(:melting)
  expect history.taken_back.size == 1
  history.count(:piping)
  expect history.put_back() is none and history.take_back(24) == 23
}

test "a stroke that doesn't count leaves the one before it going, and one that does ends it" {
  (counted, made) = each(
    ([Kind.piping, :piping], [1].list()),
    ([Kind.piping, :melting], [1, 2].list()),
    ([Kind.melting, :piping], [2].list()),
  )

  var history = History<Int>.new()
  history.begin(Stroke { kind: :piping, before: 0 })
  history.begin(Stroke { kind: :piping, before: 1 })
  history.begin(Stroke { kind: :melting, before: 2 })
  for kind in counted { history.count(kind) }
  expect history.made.map(stroke => stroke.before) == made
}
