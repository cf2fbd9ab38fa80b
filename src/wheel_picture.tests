// Returns the spokes' coverage at 100 places, clockwise from three o'clock to the next spoke.
fn gap(phase: F64, smear: F64) -> List<F64> {
  wheel = Exposure { x: 0.0, y: 0.0, radius: 200.0, spokes: 12, phase, smear }
  List.filled_by(100, at => {
    angle = F64(at) / 100.0 * tau / 12.0
    F64(wheel.spoke_coverage(150.0 * angle.cos(), 150.0 * angle.sin()))
  })
}

test "a sharp spoke is where its phase says" {
  seen = gap(0.3, 0.0)
  expect seen[each(25..=35)] > 0.999
  expect seen[each(0, 20, 40, 70)] < 0.001
}

test "a smear runs forward from there" {
  seen = gap(0.3, 0.5)
  expect seen[each(40..=70)] > 0.3
  expect seen[each(0, 20, 90)] < 0.001
}

test "a smear of one spoke leaves an even disk" {
  seen = gap(0.3, 1.0)
  expect seen.all(cover => (cover - seen[0]).abs() < 0.001)
}

test "blur spreads a spoke, and neither adds wood nor loses any" (phase: u8, smear: u8) {
  // A spoke is 12 pixels wide, and here they're a twelfth of a circle of radius 150 apart.
  average = gap(F64(phase) / 256.0, F64(smear) / 64.0).sum() / 100.0
  expect (average - 12.0 / (tau * 150.0 / 12.0)).abs() < 0.005
}
