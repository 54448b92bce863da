const orchard = Place { x: 1280, y: 830 }

test "the way to bed is along the choir, up the nearer ladder and back" {
  expect walking_distance(stall_place(0), bed_place(0)) == 94 + 188 + 322
  expect walk(stall_place(0), bed_place(0), 100) == Place { x: west_ladder, y: 534 }
  expect walk(stall_place(7), bed_place(7), 100) == Place { x: east_ladder, y: 534 }
}

test "a walker who turns back anywhere still arrives, and never walks on air" (
  stall: Stall,
  turn: u8,
) {
  var at = walk(bed_place(stall), orchard, Int(turn) * 6)
  for _ in 0..100 {
    at = walk(at, bed_place(7 - stall), 25)
    if dormitory_floor < at.y < choir_floor { expect at.x == west_ladder or at.x == east_ladder }
  }

  expect at == bed_place(7 - stall)
}

test "a hiccup can't reach through the dormitory's floor" {
  expect not are_close(stall_place(3), Place { ..stall_place(3), y: dormitory_floor })
}
