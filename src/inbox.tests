// Gives every file this turn, which no method would, for the tests of `State.rules`.
pub fn put_off(edit inbox: Inbox, turn: Count) {
  for id in inbox.rows.all().keys() {
    _ = inbox.rows.update(id, arrival => { arrival.turn = turn })
  }
}
