import ./layout { Layout }
import ./picking
import ./rack { NoSuchOffcut }
import ./reuse { without_rack }
import ./samples { Hold, Short, job_of, rack_of }
import ./shop { Side }

test "a plan that costs a sheet, or passes over an offcut, is refused" {
  alone = without_rack(job_of([(1, 200, 100)]))
  check(alone, 1, rack_of([(1, 199, 150)]))
  expect check(alone, 0, Rack.new()) fails BrokenRule.extra_sheet
  expect check(alone, 1, rack_of([(1, 200, 150)])) fails BrokenRule.offcut_passed_over
}

test "a plan that invents an offcut, or uses one twice, is refused" {
  plan = reuse.lay_out(without_rack(job_of([(2, 200, 100)])), rack_of([(2, 200, 100)]))
  var offcuts = rack_of([(1, 200, 100), (5, 200, 101)])
  offcuts.add(Offcut(3, Rect { length: 200, width: 100 }), 5)
  expect check(plan, 1, each(offcuts, Rack.new())) fails NoSuchOffcut {}
}

// Returns the piece, and every part that a Layout lets one cut make of it.
fn parts_of(piece: Rect, shear: Shear) -> List<Rect> {
  var parts: List<Rect> = [piece]
  for side in Side.all {
    for at in 1..piece.along(side) {
      var layout = Layout.new(shear, piece)
      (part, _) = layout.cut(0, side, at) catch _ { continue }
      parts.push(layout.pieces[part].size)
    }
  }

  parts
}

test "an offcut is used for a plate just if some two cuts give it" (
  sides: (Short, Short),
  blade: Short,
  hold: Hold,
) {
  piece = Rect { length: sides.0, width: sides.1 }
  shear = Shear { blade, hold }
  piles = rack_of([(1, sides.0, sides.1)]).piles()
  parts = parts_of(piece, shear).flat_map(part => parts_of(part, shear))
  for length in 1..=12 {
    for width in 1..=12 {
      plate = Rect { length, width }
      is_given = parts.has(plate) or parts.has(plate.turned())
      expect can_give(piece, plate, shear) == is_given
      if is_given {
        job = job_of([(1, length, width)], shear: shear)
        expect picking.search(job, piles, _ => 1).plates_left() == [0]
      }
    }
  }
}
