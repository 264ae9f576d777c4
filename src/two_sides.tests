// The proofs cover only calls that return, so this looks for a voyage that panics.
test "any voyage runs to its end, and the boards can then be fully exchanged" (
  events: List<(Side, Event)>,
) {
  stations = sail(events)
  var ship = copy stations.0.state, shore = copy stations.1.state
  _ = recover(edit ship, edit shore, :shore, Room {})
  _ = recover(edit shore, edit ship, :ship, Room {})
  _ = (ship.release(events.size), shore.release(events.size))
  expect ship.board.posts.all().values() == shore.board.posts.all().values()
}
