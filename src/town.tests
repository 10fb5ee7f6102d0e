test "a town has six separate landmarks, and looks the same from both sides" (number: u64) {
  town = Town.numbered(number)
  (xs, os) = (town.landmarks(:x), town.landmarks(:o))
  expect Set.of(xs).union(Set.of(os)).size == 6
  for at in 0..3 {
    expect xs[at] / 8 + os[at] / 8 == 7 and xs[at] % 8 + os[at] % 8 == 7
    expect steps_between(xs[at], xs[(at + 1) % 3]) >= 6
    expect os.all(rival => steps_between(xs[at], rival) >= 3)
  }
}

test "town numbers give many different towns" {
  towns = List.filled_by(50, number => Town.numbered(u64(number)).x_landmarks.sorted())
  expect Set.of(towns).size >= 40
}
