// These tests break each rule in `State.rules` on purpose. The routes never do, so nothing else
// would notice if a rule were weakened or removed. A rule that only another module's own code could
// break is tested with that module, in board.tests, link.tests or inbox.tests.
import ./board { Counts }
import ./reading { Bookmark }
import ./bare_side { new_side, pack, unpack, upload, write, write_with_files }

const ice = PostId { side: :ship, number: 1 }

// Returns the rule that refuses this edit by Ann, on a ship that shows ship-1, holds shore-2,
// has refused an import and has two uploads. The first is attached.
pub fn broken_by(make_edit: fn(edit State)) -> Text? {
  var before = new_side(:ship), shore = new_side(:shore)
  _ = write_with_files(edit before, [[1]])
  _ = (write(edit shore, :title("Krill")), pack(edit shore), write_with_files(edit shore, [[2]]))
  _ = unpack(edit before, pack(edit shore))
  before.split.report()
  _ = upload(edit before, "abc")

  var after = copy before, tx = saved_state.fake_tx("ann", Moment.epoch())
  make_edit(edit after)
  saved_state.run_rules(before, after, edit tx)
  tx.broken_rule.map(rule => "{rule.text()}")
}

test "a copy never changes sides" {
  expect broken_by(state => { state.side = :shore }) == "a copy never changes sides"
}

test "posts stay, on the board or in the hold" {
  expect broken_by(state => { state.board = Board.new() }) == "a post is never changed or removed"
  expect broken_by(state => { state.link = Link.new() })
    == "a held post leaves the hold only for the board"
}

test "a refusal stays counted, and is cleared only afterward" {
  rule = "a refusal stays counted, and is cleared only afterward"
  expect broken_by(state => state.split.clear(state.split)) is none
  expect broken_by(state => { state.split = Split.new() }) == rule
  expect rule == broken_by(state => {
    state.split.report()
    state.split.clear(state.split)
  })
}

fn mark(edit state: State, member_id: Str, ship_number: u8) {
  // It's checked against a longer board than the real one.
  var longer = copy state
  _ = write(edit longer, :title("Krill"))
  to = Bookmark { through: Counts { ship: ship_number } }
  expect state.bookmarks.mark_read(longer.board, member_id, ice, to)
}

test "a bookmark is its member's, and covers only what has appeared" {
  expect broken_by(state => mark(edit state, "ann", 1)) is none
  expect broken_by(state => mark(edit state, "bo", 1)) == "a member moves only their own bookmarks"
  expect broken_by(state => mark(edit state, "ann", 2))
    == "a post can't be marked as read before it appears"
}

test "an upload lasts until it expires, and so do its bytes" {
  rule = "an upload lasts until it expires, or for good once it's attached"
  expect broken_by(state => state.uploads.attach(["upload 2"], 2)) is none
  expect broken_by(state => state.uploads.attach(["upload 1"], 2)) == rule
  expect broken_by(state => state.discard_upload("upload 2")) == rule
  expect broken_by(state => state.contents.remove("upload 1"))
    == "a file's bytes stay as they are, unless its upload is discarded"
}

test "an upload that has expired is discarded with its bytes, unless it's attached" {
  var before = new_side(:ship)
  (id, is_attached) = (upload(edit before, "abc"), each(false, true))
  if is_attached { before.uploads.attach([id], 1) }
  var after = copy before, tx = saved_state.fake_tx("", Moment.epoch() + 24h)
  after.discard_upload(id)
  saved_state.run_rules(before, after, edit tx)
  expect (tx.broken_rule is not none) == is_attached and after.contents.chunks.size() == 0
}

test "only a file on one of this side's posts is sent" {
  expect broken_by(state => state.outbox.offer(state.link.held.all().values()[0]))
    == "only a file on one of this side's posts is sent"
}

test "what has arrived of a file stays" {
  expect broken_by(state => { state.inbox = Inbox.new() })
    == "a file stays wanted, and never lacks more than it did"
}
