import ./reading { Bookmark }
import ./state { Plan, State, broken_by }
import ./bare_side { new_side, numbers_in, pack, unpack, write, write_with_files }

fn thread_ids(state: State, thread: PostId) -> Text {
  reading.page(state.board, thread, Bookmark {}, 200).posts.map(post => "{post.id}").join(" ")
}

test "a post waits for its side's earlier posts, even those in another thread" {
  var ship = new_side(:ship), shore = new_side(:shore)
  _ = write(edit ship, :title("Ice"))
  first = pack(edit ship)
  krill = write(edit ship, :title("Krill"))
  second = pack(edit ship)

  expect unpack(edit shore, second) == 0 and not shore.board.has(krill)
  expect unpack(edit shore, second) == 0 and shore.link.held.size() == 1
  expect unpack(edit shore, first) == 2 and shore.link.held.size() == 0
  expect unpack(edit shore, first) == 0 and shore.link.held.size() == 0
}

test "both sides put replies that were written apart in the same order" {
  var ship = new_side(:ship), shore = new_side(:shore)
  ice = write(edit shore, :title("Ice"))
  _ = unpack(edit ship, pack(edit shore))
  _ = write(edit shore, :reply_to(write(edit shore, :reply_to(ice))))
  _ = write(edit ship, :reply_to(ice))
  _ = unpack(edit ship, pack(edit shore))
  _ = write(edit ship, :reply_to(ice))
  _ = unpack(edit shore, pack(edit ship))

  for state in [ship, shore] {
    expect thread_ids(state, ice) == "shore-1 ship-1 shore-2 shore-3 ship-2"
  }
}

test "a side refuses its own bundle" {
  var ship = new_side(:ship)
  bundle = pack(edit ship)
  expect unpack(edit ship, bundle) fails Refusal.own_bundle
}

test "what doesn't fit in a bundle goes in the next" {
  var ship = new_side(:ship)
  for _ in 0..4 { _ = write(edit ship, :title("Ice")) }
  expect numbers_in(pack(edit ship, 2)) == [1, 2] and ship.link.due_count(ship.board, :ship) == 2
  expect ship.export(Plan { room: Room { bytes: 1 } }) fails TooSmall { .. }
  expect numbers_in(ship.export(Plan { room: Room { bytes: 550 } })) == [3]
  expect numbers_in(pack(edit ship)) == [4]
  expect numbers_in(pack(edit ship)) == []
}

test "a lost bundle is asked for until it arrives, and nothing else is sent again" {
  var ship = new_side(:ship), shore = new_side(:shore)
  for _ in 0..6 { _ = write(edit ship, :title("Ice")) }
  for is_lost in [true, false, true] {
    bundle = pack(edit ship, 2)
    if not is_lost { _ = unpack(edit shore, bundle) }
  }

  _ = unpack(edit shore, pack(edit ship))  // It's empty, but it tells of the last lost one.
  request = pack(edit shore)
  expect request.receipt.wanted == [Span { first: 1, last: 2 }, Span { first: 5, last: 6 }]
  _ = unpack(edit ship, request)
  expect numbers_in(pack(edit ship)) == [1, 2, 5, 6]  // This is lost too.

  _ = unpack(edit ship, request)
  expect numbers_in(pack(edit ship)) == []

  _ = unpack(edit ship, pack(edit shore))
  _ = write(edit ship, :title("Krill"))
  expect unpack(edit shore, pack(edit ship, 3)) == 5
  expect unpack(edit shore, pack(edit ship)) == 2
  expect pack(edit shore).receipt.wanted == []
}

test "a request that's overtaken by a newer bundle isn't answered" {
  var ship = new_side(:ship), shore = new_side(:shore)
  _ = write(edit ship, :title("Ice"))
  slow = pack(edit ship)
  _ = unpack(edit shore, pack(edit ship))
  request = pack(edit shore)
  _ = unpack(edit shore, slow)
  _ = unpack(edit ship, pack(edit shore))
  _ = unpack(edit ship, request)
  expect numbers_in(pack(edit ship)) == [] and ship.link.confirmed == 1
}

test "a side that has lost its own posts is refused, and refuses in turn" {
  var ship = new_side(:ship), shore = new_side(:shore), restored = new_side(:ship)
  _ = write(edit ship, :title("Ice"))
  _ = unpack(edit shore, pack(edit ship))
  receipt = pack(edit shore)
  expect unpack(edit restored, receipt) fails Refusal.diverged

  _ = write(edit restored, :title("Krill"))
  expect unpack(edit restored, receipt) fails Refusal.diverged
  expect unpack(edit shore, pack(edit restored)) fails Refusal.diverged
  expect shore.board.shown.ship == 1 and shore.link.held.size() == 0
}

test "a side that has lost only the other's posts gets them again" {
  var ship = new_side(:ship), shore = new_side(:shore)
  _ = (write(edit ship, :title("Ice")), write(edit shore, :title("Krill")))
  var restored = copy ship
  _ = pack(edit ship)  // This one never arrives, so the shore is still asking for it.
  for _ in 0..3 {
    _ = unpack(edit ship, pack(edit shore))
    _ = pack(edit ship)
    _ = unpack(edit shore, pack(edit ship))
  }

  expect shore.board.shown.ship == 0 and shore.link.confirmed == 1
  expect unpack(edit restored, pack(edit shore)) == 0
  expect unpack(edit shore, pack(edit restored)) == 1
  expect unpack(edit restored, pack(edit shore)) == 1
}

test "a bundle that gives one number to two posts is refused, and neither is kept" {
  var ship = new_side(:ship), shore = new_side(:shore)
  _ = (write(edit ship, :title("Ice")), write(edit ship, :title("Krill")))
  bundle = pack(edit ship)
  twin = Post { ..bundle.posts[0], text: "Goodbye" }
  expect unpack(edit shore, Bundle {
    ..bundle,
    posts: bundle.posts + [twin],
  }) fails Refusal.diverged

  expect shore.board.shown.ship == 0 and shore.link.held.size() == 0
  expect unpack(edit shore, Bundle { ..bundle, posts: bundle.posts + bundle.posts }) == 2
}

test "another post with the number of one that's held is refused" {
  var ship = new_side(:ship), shore = new_side(:shore)
  _ = (write(edit ship, :title("Ice")), pack(edit ship))
  var restored = copy ship
  _ = (write(edit ship, :title("Krill")), write(edit restored, :title("Whales")))
  expect unpack(edit shore, pack(edit ship)) == 0
  expect unpack(edit shore, pack(edit restored)) fails Refusal.diverged
  expect shore.link.held.get(2)?.subject == :title("Krill")
}

test "a release stops at its limit, and the next goes on up to the first gap" {
  var ship = new_side(:ship), shore = new_side(:shore)
  for _ in 0..5 { _ = write(edit ship, :title("Ice")) }
  (first, _, last) = (pack(edit ship, 3), pack(edit ship, 1), pack(edit ship))
  for bundle in [last, first] { _ = shore.link.receive(shore.board, :shore, bundle) }
  for moved in [2, 1, 0] {
    expect shore.link.release(edit shore.board, :shore, 2) == moved
  }

  expect shore.board.shown.ship == 3 and shore.link.held.all().keys() == [5]
}

test "a reply to a reused number is refused, whether that number's bundle was refused or lost" {
  var ship = new_side(:ship), shore = new_side(:shore), restored = new_side(:ship)
  ice = write(edit ship, :title("Ice"))
  _ = unpack(edit shore, pack(edit ship))
  krill = write(edit restored, :title("Krill"))
  (reused, is_lost) = (pack(edit restored), each(false, true))
  if not is_lost { expect unpack(edit shore, reused) fails Refusal.diverged }

  _ = write(edit restored, :reply_to(krill))
  expect unpack(edit shore, pack(edit restored)) fails Refusal.diverged
  expect thread_ids(shore, ice) == "ship-1"
  expect unpack(edit restored, pack(edit shore)) fails Refusal.diverged
}

test "a held reply isn't released by another post with its parent's number" {
  var ship = new_side(:ship), shore = new_side(:shore), restored = new_side(:ship)
  ice = write(edit ship, :title("Ice"))
  slow = pack(edit ship)
  _ = (write(edit ship, :reply_to(ice)), write(edit restored, :title("Krill")))

  expect unpack(edit shore, pack(edit ship)) == 0
  expect unpack(edit shore, pack(edit restored)) fails Refusal.diverged
  expect unpack(edit shore, slow) == 2 and shore.link.checkpoints.size() == 0
}

test "a post that saw less than the one before it stays held, since it would sort too early" {
  var ship = new_side(:ship), shore = new_side(:shore), restored = new_side(:ship)
  _ = (write(edit shore, :title("Weather")), unpack(edit ship, pack(edit shore)))
  _ = (write(edit ship, :title("Ice")), unpack(edit shore, pack(edit ship)))
  _ = (write(edit restored, :title("Krill")), pack(edit restored))
  _ = write(edit restored, :title("Whales"))
  bundle = pack(edit restored)
  expect unpack(edit shore, bundle) fails Refusal.diverged

  // Only an older release's bundle gets it as far as the hold.
  unchecked = Bundle { ..bundle, checkpoints: [] }
  expect unpack(edit shore, unchecked) == 0 and shore.link.held.size() == 1
}

test "two posts with one number have diverged, even if only their files differ" {
  var ship = new_side(:ship), shore = new_side(:shore), restored = new_side(:ship)
  _ = (write_with_files(edit ship, [[1]]), write_with_files(edit restored, [[2]]))
  _ = unpack(edit shore, pack(edit ship))
  expect unpack(edit shore, pack(edit restored)) fails Refusal.diverged
  expect unpack(edit restored, pack(edit shore)) fails Refusal.diverged
}

// Drops a checkpoint too early, as a bug might.
fn forget_checkpoint(edit link: Link, count: Number) { link.checkpoints.remove(count) }

test "a checkpoint stays until the board reaches it" {
  expect broken_by(state => forget_checkpoint(edit state.link, 1))
    == "a checkpoint stays until the board reaches it"
}
