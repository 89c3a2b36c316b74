// A straight river of 100 stations, with a dam at every tenth of the first 40.
fn straight_river() -> Waters {
  Waters(
    List.filled_by(100, k => if k < 99 { Size.of(k + 1) } else { none }),
    owner => Int(owner) * 10,
  )
}

fn Waters.run(edit self, steps: Int) {
  for _ in 0..steps { @step() }
}

test "a surge travels downstream from the gate that was opened" {
  var waters = straight_river()
  waters.set_gate(:amber, true)
  waters.run(120)
  expect waters.swell(9) == 0 and waters.swell(20) > 0.95 and waters.swell(70) < 0.01

  // The pond was full at the first step, so it took in no melt then.
  expect waters.dam(:amber).stored == 120_000 - 120 * 600 + 119 * 100
  expect waters.dam(:garnet).stored == pond_capacity

  waters.set_gate(:amber, false)
  waters.run(180)
  expect waters.swell(20) == 0 and waters.swell(70) > 0.9
}

test "a gate drops shut when its pond is dry, and the pond fills again" {
  var waters = straight_river()
  waters.set_gate(:jade, true)
  waters.run(240)
  expect waters.dam(:jade) == Dam { station: 20, stored: 0, is_open: false }

  waters.run(1200)
  expect waters.dam(:jade).stored == pond_capacity and waters.levels.sum() == 0
}
