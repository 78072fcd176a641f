// Puts a layout's cuts in an order that seldom moves the back gauge.
part proofs/gauge_order

import ./layout { Layout, cut_that_made, dropped_by, held_by, is_made, whole_steel }

// The cuts whose pieces have been made. One that's longer than the setting is set aside until the
// gauge has to move, so that it doesn't come to the top of the heap.
type Ready { heap: Heap<Size> = Heap(), set_aside: List<Size> = [], setting: Int = 0 }

spec fn Ready.count(self, cut: Size) -> Int {
  @heap.items().count_of(cut) + @set_aside.count_of(cut)
}

// The longer setting goes first, and then the cut that's earlier in the layout.
fn goes_first(layout: Layout, a: Size, b: Size) -> Bool {
  (-layout.gauge(a), a) < (-layout.gauge(b), b)
}

// Adds the cut that divides a new piece, if there is one.
fn Ready.add_piece(edit self, layout: Layout, piece: Size) {
  claim every cut: Size {
    @count(cut)
      == (old self).count(cut) + if layout.pieces[piece].fate == :divided(cut) { 1 } else { 0 }
  }

  :divided(cut) = layout.pieces[piece].fate else return
  if layout.gauge(cut) > @setting {
    @set_aside.push(cut)
  } else {
    @heap.push(cut, (a, b) => goes_first(layout, a, b))
  }
}

// The gauge stays where it is while there's a cut at that setting, and then moves to the longest.
fn Ready.take_next(edit self, layout: Layout) -> Size? {
  claim every cut: Size {
    @count(cut) == (old self).count(cut) - if result == cut { 1 } else { 0 }
  }

  claim if result is none {
    every cut: Size { @count(cut) == 0 }
  }

  can_stay = @heap.peek() is some(top) and layout.gauge(top) == @setting
  if not can_stay {
    while @set_aside.pop() is some(longer) {
      invariant every cut: Size { @count(cut) == (old self).count(cut) }

      @heap.push(longer, (a, b) => goes_first(layout, a, b))
    }
  }

  next = try @heap.pop((a, b) => goes_first(layout, a, b))
  @setting = layout.gauge(next)
  next
}

// Whether the piece that `cut` divides is there, once the cuts that are `done` have been made.
spec fn has_its_piece(layout: Layout, cut: Int, done: [Size]) -> Bool {
  is_made(layout.cuts[cut].piece, done)
}

// Returns positions in `layout.cuts`.
pub fn of(layout: Layout) -> List<Size> {
  // No cut is added, lost or made twice.
  claim every cut: Size {
    result.count_of(cut) == if cut < layout.cuts.size { 1 } else { 0 }
  }

  // Nobody is asked to cut a piece that isn't there yet.
  claim every at, cut in result { has_its_piece(layout, cut, result[..at]) }

  var order = List<Size>(), ready = Ready {}
  ready.add_piece(layout, whole_steel)
  loop {
    invariant every cut: Size {
      order.count_of(cut) + ready.count(cut) == times_due(layout, cut, order)
    }

    next = ready.take_next(layout) else break
    proof one_more_cut(layout, order, next)
    order.push(next)
    ready.add_piece(layout, dropped_by(next))
    ready.add_piece(layout, held_by(next))
  }

  proof none_is_left(layout, order, layout.cuts.size)
  order
}
