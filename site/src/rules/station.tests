test "a capsule touches the station with its probe, its tail or either flank" {
  // The capsule points straight up, and is moved a fifth of a square toward the part and away.
  (position, toward) = each(
    (Vector { x: 7.0, y: 12.0 }, Vector { x: 0.2 }),     // Its right flank meets the upper array.
    (Vector { x: 19.0, y: -12.0 }, Vector { x: -0.2 }),  // Its left flank meets the lower one.
    (Vector { x: 25.0, y: 5.5 }, Vector { y: -0.2 }),    // Its tail meets the far habitat.
    (Vector { x: 25.0, y: -6.3 }, Vector { y: 0.2 }),    // So does its probe.
  )
  expect contact(Body { position: position + toward }) is not none
  expect contact(Body { position: position - toward }) is none
}
