import ./shop { Mm, Rect, Shear, Side }

fn layout_of(cuts: [(Size, Side, Mm)]) -> Layout {
  var layout = Layout.new(Shear { blade: 2000, hold: 40 }, Rect { length: 2000, width: 1000 })
  for (piece, side, at) in cuts { _ = layout.cut(piece, side, at) }
  layout
}

fn settings(layout: Layout) -> List<Int> { of(layout).map(cut => Int(layout.gauge(cut))) }

test "a sheet with no cuts has an empty order" { expect of(layout_of([])).is_empty() }

test "the gauge moves to the longest setting that it can" {
  layout = layout_of([(0, :length, 900), (1, :width, 100), (2, :width, 300), (4, :width, 800)])
  expect settings(layout) == [900, 300, 100, 800]
}

test "the gauge stays where it is, even once a longer cut can be made" {
  layout = layout_of([(0, :length, 300), (1, :width, 700), (2, :length, 300), (5, :width, 700)])
  expect settings(layout) == [300, 300, 700, 700]
}

test "the gauge comes back to a setting for a piece that wasn't made yet" {
  layout = layout_of([(0, :length, 600), (2, :width, 500), (3, :length, 600)])
  expect settings(layout) == [600, 500, 600]
}

test "at one setting, the earlier cut goes first, whatever its length and whenever it was ready" {
  layout = layout_of([(0, :length, 900), (2, :width, 200), (4, :length, 200), (1, :width, 200)])
  expect of(layout) == [0, 1, 2, 3]
}

test "the setting is the size of the part that drops, even if that's a sliver" {
  layout = layout_of([(0, :length, 1000), (1, :width, 990), (2, :width, 500)])
  expect settings(layout) == [1000, 500, 10]
}

// Looks through every cut at each step.
fn plain_order(layout: Layout) -> List<Size> {
  gauges = List.filled_by(layout.cuts.size, n => {
    dropped = layout.pieces[2 * n + 1].size
    if layout.cuts[n].side is :length { dropped.length } else { dropped.width }
  })

  var order = List<Size>(), bench: List<Size> = [0]
  loop {
    possible = List.filled_by(gauges.size, n => n).filter(n => bench.has(layout.cuts[n].piece))
    longest = possible.map(n => gauges[n]).max() else return order
    current = order.last().map(n => gauges[n])
    cut = possible.first_where(n => gauges[n] == current)
      else possible.first_where(n => gauges[n] == longest)
      else panic("some cut is the longest")

    order.push(cut)
    bench.retain(piece => piece != layout.cuts[cut].piece)
    bench.extend([2 * cut + 1, 2 * cut + 2])
  }
}

// There are few settings, so that they often repeat.
type Setting = Int where 1 <= it <= 6

test "any cuts are put in the same order as by a plain model" (cuts: List<(u8, Side, Setting)>) {
  var layout = Layout.new(Shear { blade: 40, hold: 2 }, Rect { length: 40, width: 30 })
  for (choice, side, at) in cuts {
    uncut = List.filled_by(layout.pieces.size, n => n).filter(n => {
      layout.pieces[n].fate is :leftover and layout.shear.can_cut(layout.pieces[n].size, side, at)
    })

    if not uncut.is_empty() { _ = layout.cut(uncut[choice % uncut.size], side, at) }
  }

  expect of(layout) == plain_order(layout)
}
