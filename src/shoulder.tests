test "traffic drags a junction's ridge at its rate, however small the ridge" (
  ridge: u16,
  traffic: Traffic,
) {
  var shoulder = Shoulder { length: 1, junctions: [Junction { width: 1, traffic, ridge }] }
  var dragged = 0, due = 0.0
  for _ in 0..600 {
    due += F64(shoulder.ridges()) * F64(traffic) / 60.0 * 0.001
    dragged += shoulder.carry_traffic()
  }

  expect (F64(dragged) - due).abs() <= 1.0
}
