// The brothers are in their stalls in the order of their names, and the goose is beside Anselm.
fn at_prayers() -> Whereabouts {
  var places = List.filled_by(8, stall => Place { x: 534 + 76 * stall, y: 540 })
  places.push(Place { x: 490, y: 540 })
  Whereabouts { places }
}

fn Outbreak.names(self) -> List<Who> { @cases.map(case => case.who) }

test "it jumps to the next stall, but not past it, and not from someone who is well" {
  var outbreak = Outbreak()
  outbreak.pass(:anselm, :cuthbert, at_prayers(), 5)
  outbreak.pass(:bruno, :cuthbert, at_prayers(), 6)
  expect outbreak.names() == [:anselm] and outbreak.jumps.is_empty()

  outbreak.pass(:anselm, :bruno, at_prayers(), 7)
  outbreak.pass(:anselm, :bruno, at_prayers(), 8)
  expect outbreak.names() == [:anselm, :bruno] and outbreak.jumps.map(jump => jump.tick) == [7]
}

test "the goose takes it from the last brother to be cured, and from no other" {
  var outbreak = Outbreak()
  outbreak.pass(:anselm, :bruno, at_prayers(), 1)
  outbreak.cure(:bruno, at_prayers(), 2)
  expect outbreak.names() == [:anselm]
  outbreak.cure(:anselm, at_prayers(), 3)
  expect outbreak.names() == [:goose]
  outbreak.release(:goose)
  expect outbreak.names() == [:goose]
}
