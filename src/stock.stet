// The sizes of sheet that the school buys.
import ./shop { Hundredths, Rect, Thickness }

// A size of sheet, written as 2000x1000, or as 2000x1000x6 if it's only for one thickness.
pub data SheetSize { size: Rect, thickness: Thickness? }

pub SheetSize is Shown {
  fn text(self) -> Text {
    size = @size.option_text()
    if @thickness is some(thickness) { "{size}x{thickness}" } else { size }
  }
}

pub SheetSize is FromText {
  misfit = "must be LENGTHxWIDTH or LENGTHxWIDTHxTHICKNESS, in mm"

  fn read(text: Str) -> SheetSize? {
    if Rect.from_option(text) is some(general) {
      return SheetSize { size: general, thickness: none }
    }

    (sides, some(digits)) = text.cut_last('x') else return none
    size = try Rect.from_option(sides)
    SheetSize { size, thickness: try Thickness.of(try Hundredths.read(digits)) }
  }
}

pub type Stock = List<SheetSize>
  where it.size > 0, "is needed",
    Set.of(it.map(sheet => sheet.thickness)).size == it.size, "gives two sizes for one thickness"

// A size is meant for its own thickness, and a general one for any that has no size of its own.
spec fn is_meant_for(stock: [SheetSize], given: SheetSize, thickness: Thickness) -> Bool {
  match given.thickness {
    some(own) => own == thickness
    none => every other in stock { other.thickness != thickness }
  }
}

pub spec fn has_sheet_for(stock: [SheetSize], thickness: Thickness) -> Bool {
  any given in stock { given.thickness == thickness or given.thickness is none }
}

// Whether `sheet` is a size that's meant for the thickness, with its longer side as its length.
pub spec fn is_sheet_for(stock: [SheetSize], thickness: Thickness, sheet: Rect) -> Bool {
  any given in stock {
    is_meant_for(stock, given, thickness)
      and sheet.length == max(given.size.length, given.size.width)
      and sheet.width == min(given.size.length, given.size.width)
  }
}

pub fn sheet_for(stock: Stock, thickness: Thickness) -> Rect? {
  claim (result is not none) == has_sheet_for(stock, thickness)
  claim if result is some(chosen) { is_sheet_for(stock, thickness, chosen) }

  sheet = try (stock.first_where(sheet => sheet.thickness == thickness)
    else stock.first_where(sheet => sheet.thickness is none))
  sheet.size.longer_side_first()
}
