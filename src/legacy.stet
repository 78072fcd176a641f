// The old C module in legacy/, which legacy.c connects to this port. Nothing is proved about it,
// so its callers check what it answers.
import ./shop { Count, Rect, Shear, Thickness }
import ./strip { Strip }

// `members` are positions in the list that was gathered.
pub data Group { thickness: Thickness, members: List<Size> }

pub data Order { size: Rect, plates: Count }

// The strips of one sheet, in order along its length, and how many sheets are cut like it.
pub data StripSheet { strips: List<Strip>, copies: Count }

// The order at this position can't be cut from the sheet.
pub data Unfit { order: Size }

pub port Legacy {
  // Groups equal thicknesses, thinnest first, and keeps their order within each group.
  gather(thicknesses: [Thickness]) readonly -> List<Group>

  // Lays the orders in uniform strips, each of which has plates of one order, all turned one way.
  lay_strips(orders: [Order], sheet: Rect, shear: Shear) readonly -> List<StripSheet> fails Unfit
}
