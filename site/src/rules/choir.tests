test "the others keep their order when a brother moves" (brother: Brother, stall: Stall) {
  var choir = Choir()
  choir.move(brother, stall)
  expect choir.stall_of(brother) == stall
  expect choir.seats.filter(other => other != brother) == brothers.filter(other => other != brother)
}
