// The things on the sheet that can be picked out, each by its position in the survey's list.
pub type Item = line(Size) | spot(Size) | house(Size)
