import ./computer

// Who plays a side: a person, or the computer looking this many turns ahead.
pub table Seat | depth: computer.Depth? {
  human        | none
  easy         | 1
  medium       | 3
  hard         | 6
}
