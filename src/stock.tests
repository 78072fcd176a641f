fn sizes(texts: [Str]) -> List<SheetSize> {
  texts.map(text => SheetSize.read(text) else panic("the test's sizes are valid"))
}

test "a size reads back as it's printed" (sheet: SheetSize) {
  expect SheetSize.read("{sheet}") == sheet
}

test "a malformed size is refused" {
  expect SheetSize.read(each("", "2000", "2000x", "0x10", "10x-1", "9x9x", "9x9x0", "9x9x1x1"))
    is none
}

test "a thickness's own size comes before the general one" {
  stock = sizes(["2000x1000", "1250x2500x1.5"])
  expect sheet_for(stock, 6) == Rect { length: 2000, width: 1000 }
  expect sheet_for(stock, 1.5) == Rect { length: 2500, width: 1250 }
  expect sheet_for(sizes(["2000x1000x3"]), 6) is none
}

// The claims start from a SheetSize, and a round trip would pass if both ways made the same slip.
test "a size's numbers are its length, its width and its thickness" {
  size = Rect { length: 2500, width: 1250 }
  expect SheetSize.read("2500x1250") == SheetSize { size, thickness: none }
  expect SheetSize.read(each("2500x1250x3", "2500x1250x3.00")) == SheetSize { size, thickness: 3 }
  expect SheetSize.read("2500x1250x0.75") == SheetSize { size, thickness: 0.75 }
  expect SheetSize.read("2500x1250x3.175") is none
}

test "a thickness can't have two sizes" {
  expect Stock.of(sizes(["9x9", "8x8"])) is none
  expect Stock.of(sizes(["9x9x3", "8x8x3.0"])) is none
}
