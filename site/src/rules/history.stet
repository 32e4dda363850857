// The strokes that can be taken back and put back. T is one whole moment on the stand.

// Older strokes stay on the cake.
pub const most_strokes = 20

pub type Kind = piping | melting | scrape | swap

pub data Stroke<T> { kind: Kind, before: T }

// `left` is the moment at which Take back was pressed.
pub data TakenBack<T> { stroke: Stroke<T>, left: T }

// In each list the latest comes last.
pub type History<T> {
  pub readonly made: List<Stroke<T>> = [],
  pub readonly taken_back: List<TakenBack<T>> = [],
  // These have begun, but don't count yet. One that never does is no stroke, so it mustn't end one
  // of another kind, such as a steady flow that's waiting for the bag to arrive.
  pub readonly begun: List<Stroke<T>> = [],
}
  claim @made.size + @taken_back.size <= 20

pub fn History.new<T>() -> History<T> { History {} }

pub spec fn History.holds<T>(self, moment: T) -> Bool {
  (any stroke in @made { identical(stroke.before, moment) })
    or (any stroke in @begun { identical(stroke.before, moment) })
    or any taken in @taken_back {
      identical(taken.stroke.before, moment) or identical(taken.left, moment)
    }
}

pub spec fn History.has_strokes_of<T>(self, other: History<T>) -> Bool {
  identical(@made, other.made) and identical(@taken_back, other.taken_back)
}

pub fn History.begin<T: Copy + Owned>(edit self, take stroke: Stroke<T>) {
  claim @has_strokes_of(old self)
  claim identical(@begun, old @begun.filter(other => other.kind != stroke.kind) + [stroke])

  @begun.retain(other => other.kind != stroke.kind)
  @begun.push(stroke)
}

// Says that some icing has been piped, melted, scraped or swapped. If that's the first from a
// stroke of this kind, it now counts, and any that began before it never will.
pub fn History.count<T: Copy + Owned>(edit self, kind: Kind) {
  claim match old @begun.find_where(stroke => stroke.kind == kind) {
    none => identical(self, old self)
    some(at) => identical(@made, old @made[max(old @made.size - 19, 0)..] + [old @begun[at]])
      and identical(@begun, old @begun[at + 1..])
      and @taken_back.is_empty()
  }

  at = @begun.find_where(stroke => stroke.kind == kind) else return
  if @made.size == most_strokes { _ = @made.remove(0) }
  @made.push(@begun.remove(at))
  @begun.remove_range(0, at)
  @taken_back.clear()
}

// Returns the moment to go back to, or none if there's no stroke.
pub fn History.take_back<T: Copy + Owned>(edit self, take now: T) -> T? {
  claim match old @made.last() {
    none => result is none and identical(self, old self)
    some(stroke) => identical(result, some(stroke.before))
      and identical(@made + [stroke], old @made)
      and identical(@taken_back, old @taken_back + [TakenBack { stroke, left: now }])
      and @begun.is_empty()
  }

  stroke = try @made.pop()
  @taken_back.push(TakenBack { stroke, left: now })
  @begun.clear()
  stroke.before
}

// Returns the moment to go forward to, or none if no stroke is waiting to be put back.
pub fn History.put_back<T: Copy + Owned>(edit self) -> T? {
  claim match old @taken_back.last() {
    none => result is none and identical(self, old self)
    some(taken) => identical(result, some(taken.left))
      and identical(@made, old @made + [taken.stroke])
      and identical(@taken_back + [taken], old @taken_back)
      and @begun.is_empty()
  }

  TakenBack { stroke, left } = try @taken_back.pop()
  @made.push(stroke)
  @begun.clear()
  left
}

// However many strokes are taken back, putting them all back gives the moment that was left, and
// loses no stroke. `moments` has what stood there at each Take back, however it had moved on.
pub proof fn nothing_is_lost<T: Copy + Owned>(history: History<T>, moments: [T]) {
  require 0 < moments.size <= history.made.size

  spec end = there_and_back(history, moments)
  claim identical(end.1, some(moments[0])) and end.0.has_strokes_of(history)

  if moments.size > 1 { nothing_is_lost(one_back(history, moments[0]), moments[1..]) }
}

spec fn there_and_back<T: Copy + Owned>(history: History<T>, moments: [T]) -> (History<T>, T?) {
  now = moments.first() else return (history, none)
  var going = there_and_back(one_back(history, now), moments[1..]).0
  moment = going.put_back()
  (going, moment)
}

spec fn one_back<T: Copy + Owned>(history: History<T>, now: T) -> History<T> {
  var going = history
  _ = going.take_back(now)
  going
}
