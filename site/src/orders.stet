// What the page can have done to the icing between frames. Each order's promise is next to its
// code, and compares the studio with how it was `before`.
part of studio

// A scrape or a swap begins its own stroke. An id names one scrape and its notices.
pub type Order =
  | begin(Kind)
  | end_rope(Ending)
  | poke(Sight, Vec2)
  | scrape(id: Int)
  | swap(id: Int)
  | forget(id: Int)
  | take_back
  | put_back

export fn Studio.carry_out(edit self, order: Order) {
  claim match order {
    :begin(kind) => @has_begun(kind, old self)
    :end_rope(_) => @table.is_ending_rope() and @has_same_cakes_as(old self)
    :poke(_, _) => @has_same_cakes_as(old self)
    :scrape(id) => @has_scraped(id, old self)
    :swap(id) => @has_swapped(id, old self)
    :forget(id) => @has_forgotten(id, old self)
    :take_back => @has_taken_back(old self)
    :put_back => @has_put_back(old self)
  }

  // No order loses the cake on the stand. It's still there, set aside or in the history. Put back
  // only replaces a cake that has had no stroke since it was returned to.
  claim identical(@icing(), old @icing())
    or (any _, cake in @set_aside { identical(cake, old @table) })
    or (order is :take_back and @strokes.holds(old @table))
    or order is :put_back

  match order {
    :begin(kind) => @begin(kind)
    :end_rope(ending) => @table.end_rope(ending)
    :poke(sight, push) => @table.poke(sight, push)
    :scrape(id) => @scrape(id)
    :swap(id) => @swap(id)
    :forget(id) => @forget(id)
    :take_back => @take_back()
    :put_back => @put_back()
  }
}

// Ending a rope or poking changes no icing, is no stroke, and ends none.
spec fn Studio.has_same_cakes_as(self, before: Studio) -> Bool {
  identical(@icing(), before.icing())
    and identical(@set_aside, before.set_aside)
    and identical(@strokes, before.strokes)
}

// A stroke starts from the moment before it, and beginning one loses none.
spec fn Studio.has_begun(self, kind: Kind, before: Studio) -> Bool {
  identical(@strokes.begun.last(), some(Stroke { kind, before: before.table }))
    and @strokes.has_strokes_of(before.strokes)
    and identical(@table, before.table)
    and identical(@set_aside, before.set_aside)
}

fn Studio.begin(edit self, kind: Kind) {
  claim @has_begun(kind, old self)

  @strokes.begin(Stroke { kind, before: @table })
}

// The icing is all in the bag, as the blank report that the page shows until the next frame says.
// The cake is set aside, and a scrape of any icing counts as a stroke at once.
spec fn Studio.has_scraped(self, id: Int, before: Studio) -> Bool {
  stroke = Stroke { kind: :scrape, before: before.table }
  @icing().is_all_in_bag()
    and Report {}.tally.is_true_of(@icing())
    and identical(@set_aside.get(id), some(before.table))
    and @leaves_others_aside(id, before)
    and if before.icing().in_bag < 300_000 { identical(@strokes.made.last(), some(stroke)) }
}

fn Studio.scrape(edit self, id: Int) {
  claim @has_scraped(id, old self)

  if not is_bare(@table) { @record(:scrape) }
  @set_aside[id] = @table
  @table.scrape()
}

// Undo or Switch back returns to the cake that was set aside, and sets aside the one that was on
// the stand in its place. Once that's been forgotten, the stand is left as it is.
spec fn Studio.has_swapped(self, id: Int, before: Studio) -> Bool {
  @leaves_others_aside(id, before) and match before.set_aside.get(id) {
    some(cake) => @table.is_return_to(cake) and identical(@set_aside.get(id), some(before.table))
    none => identical(@table, before.table)
  }
}

fn Studio.swap(edit self, id: Int) {
  claim @has_swapped(id, old self)

  returning = @set_aside.swap_remove(id) else return
  if not (is_bare(returning) and is_bare(@table)) { @record(:swap) }
  leaving = replace(edit @table, returning.in_place_of(@table))
  @set_aside[id] = leaving
}

// Letting a notice go costs only the cake that its own button would have brought back.
spec fn Studio.has_forgotten(self, id: Int, before: Studio) -> Bool {
  identical(@table, before.table)
    and identical(@strokes, before.strokes)
    and @leaves_others_aside(id, before)
}

fn Studio.forget(edit self, id: Int) {
  claim @has_forgotten(id, old self)

  _ = @set_aside.swap_remove(id)
}

// It returns to just before the last stroke, and remembers the moment that it left.
spec fn Studio.has_taken_back(self, before: Studio) -> Bool {
  stroke = before.strokes.made.last() else return identical(@table, before.table)
  taken = TakenBack { stroke, left: before.table }
  @table.is_return_to(stroke.before)
    and identical(@strokes.made + [stroke], before.strokes.made)
    and identical(@strokes.taken_back, before.strokes.taken_back + [taken])
}

fn Studio.take_back(edit self) {
  claim @has_taken_back(old self)

  if @strokes.take_back(@table) is some(moment) { @return_to(moment) }
}

// It returns to the moment that the last Take back left, and that stroke counts again.
spec fn Studio.has_put_back(self, before: Studio) -> Bool {
  taken = before.strokes.taken_back.last() else return identical(@table, before.table)
  @table.is_return_to(taken.left)
    and identical(@strokes.taken_back + [taken], before.strokes.taken_back)
    and identical(@strokes.made, before.strokes.made + [taken.stroke])
}

fn Studio.put_back(edit self) {
  claim @has_put_back(old self)

  if @strokes.put_back() is some(moment) { @return_to(moment) }
}

spec fn Studio.leaves_others_aside(self, id: Int, before: Studio) -> Bool {
  every other, cake in before.set_aside {
    other == id or identical(@set_aside.get(other), some(cake))
  }
}

// Begins a stroke that counts at once.
fn Studio.record(edit self, kind: Kind) {
  @begin(kind)
  @strokes.count(kind)
}

// The page dismisses every Undo, so their cakes can go.
fn Studio.return_to(edit self, take moment: Turntable) {
  @table = moment.in_place_of(@table)
  @set_aside.clear()
}
