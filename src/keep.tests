import ./shop { Mm }

pub fn keep_of(length: Mm, width: Mm) -> Keep { Keep { size: Rect { length, width } } }

test "a size to keep has two sides, and no thickness" {
  expect Keep.read("300x1000") == keep_of(300, 1000)
  expect Keep.read(each("", "200", "200x", "0x200", "200x200x3", "20.5x200")) is none
}

test "a leftover is racked if it's at least that size, either way round" {
  keep = each(keep_of(300, 200), keep_of(200, 300))
  (length, width, is_racked) =
    each((300, 200, true), (200, 300, true), (299, 299, false), (199, 2000, false))
  size = Rect { length, width }
  expect keep.racks(Piece { size }) == is_racked
  expect not keep.racks(Piece { size, fate: each(:plate(0), :divided(0)) })
}
