// The old C module in legacy/, which legacy.c connects to this port. Nothing is proved about it,
// so its callers check what it answers.
import ./week { Thickness }

// `members` are positions in the list that was gathered.
pub data Group { thickness: Thickness, members: List<Size> }

pub port Legacy {
  // Groups equal thicknesses, thinnest first, and keeps their order within each group.
  gather(thicknesses: [Thickness]) readonly -> List<Group>
}
