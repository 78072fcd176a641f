// Why the order by gauge has every cut once.
part of gauge_order

// Once its piece has been made, a cut is either done or ready.
spec fn times_due(layout: Layout, cut: Size, done: [Size]) -> Int {
  if cut < layout.cuts.size and has_its_piece(layout, cut, done) { 1 } else { 0 }
}

// Making a cut gives the cuts that divide its two parts their pieces, and no others.
proof fn one_more_cut(layout: Layout, done: [Size], next: Size) {
  require next < layout.cuts.size and done.count_of(next) == 0
  claim every cut: Size {
    times_due(layout, cut, done + [next])
      == times_due(layout, cut, done)
        + (if layout.pieces[dropped_by(next)].fate == :divided(cut) { 1 } else { 0 })
        + (if layout.pieces[held_by(next)].fate == :divided(cut) { 1 } else { 0 })
  }
}

// A piece comes from an earlier cut, so an order that leaves no possible cut undone has them all.
proof fn none_is_left(layout: Layout, order: [Size], count: Size) {
  require count <= layout.cuts.size
  require every cut in 0..layout.cuts.size {
    if has_its_piece(layout, cut, order) { order.has(cut) }
  }

  claim every cut in 0..count { order.has(cut) }

  if count > 0 {
    none_is_left(layout, order, count - 1)
    prove if cut_that_made(layout.cuts[count - 1].piece) is some(maker) { order.has(maker) }
  }
}
