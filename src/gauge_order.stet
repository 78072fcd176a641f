// Puts a sheet's cuts in an order that seldom moves the back gauge.
import ./layout { Layout }

// The longer setting goes first, and then the cut that's earlier in the layout.
fn goes_first(layout: Layout, a: Size, b: Size) -> Bool {
  (-layout.gauge(a), a) < (-layout.gauge(b), b)
}

// Returns positions in `layout.cuts`. The gauge stays where it is while there's a piece to cut at
// that setting, and then moves to the longest setting for which there is one.
pub fn of(layout: Layout) -> List<Size> {
  var order = List<Size>()

  // These are the cuts whose pieces have been made. One that's longer than the setting is set aside
  // until the gauge has to move, so that it doesn't come to the top of the heap.
  var ready = Heap<Size>(), set_aside = List<Size>()
  if not layout.cuts.is_empty() { set_aside.push(0) }

  loop {
    while set_aside.pop() is some(cut) { ready.push(cut, (a, b) => goes_first(layout, a, b)) }
    setting = layout.gauge(ready.peek() else break)

    while ready.peek() is some(top) and layout.gauge(top) == setting {
      cut = ready.pop((a, b) => goes_first(layout, a, b)) else panic("the heap has a top")
      order.push(cut)
      for piece in [2 * cut + 1, 2 * cut + 2] {
        :divided(next) = layout.pieces[piece].fate else continue
        if layout.gauge(next) > setting {
          set_aside.push(next)
        } else {
          ready.push(next, (a, b) => goes_first(layout, a, b))
        }
      }
    }
  }

  order
}
