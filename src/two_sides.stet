// Proofs about ship and shore together, over every voyage in which neither loses data. They make
// the same calls as the routes do. Nothing here is built into the program.
import ./agreement { look_alike }
import ./board { Draft }
import ./bundle { Bundle }
import ./file { File, FileName, FileSize, Position, hash_of }
import ./link
import ./post { Number, Post, PostId, Side }
import ./room { Room, TooSmall }
import ./spans
import ./state { DailyLimit, Plan, State }

spec fn has_fingerprint(state: State, side: Side, count: Number, fingerprint: Str) -> Bool {
  count <= state.board.shown.of(side) and state.board.fingerprint_at(side, count) == fingerprint
}

// Whether all that `here` has of the other side's posts, shown or held, is what was written there.
spec fn has_true_copies(here: State, there: State, from: Side) -> Bool {
  here.link.heard_of <= there.link.sent
    and here.link.newest_imported <= there.link.bundles_made
    and every id: PostId {
      if id.side == from and here.link.arrived(here.board, id) is some(post) {
        there.board.post_at(id) == post
      }
    }
    and every count: Number {
      if here.link.checkpoints.row(count) is some(known) {
        has_fingerprint(there, from, count, known)
      }
    }
}

spec fn are_in_step(here: State, there: State) -> Bool {
  here.side is some(side)
    and there.side == side.other()
    and here.is_valid()
    and there.is_valid()
    and has_true_copies(here, there, side.other())
    and has_true_copies(there, here, side)
}

// This is true of a bundle when it's exported, and stays true however old the bundle gets.
spec fn could_have_sent(state: State, bundle: Bundle) -> Bool {
  (to, receipt) = (bundle.from.other(), bundle.receipt)
  state.side == bundle.from
    and bundle.number <= state.link.bundles_made
    and bundle.sent <= state.link.sent
    and receipt.heard_of <= state.link.heard_of
    and receipt.shown <= state.board.shown.of(to)
    and receipt.fingerprint == state.board.fingerprint_at(to, receipt.shown)
    and every post in bundle.posts { state.board.post_at(post.id) == post }
    and every checkpoint in bundle.checkpoints {
      has_fingerprint(state, bundle.from, checkpoint.count, checkpoint.fingerprint)
    }
}

spec fn only_grew(before: State, after: State) -> Bool {
  after.side == before.side
    and before.link.bundles_made <= after.link.bundles_made
    and before.link.sent <= after.link.sent
    and before.link.heard_of <= after.link.heard_of
    and before.board.shown.is_within(after.board.shown)
    and every id: PostId {
      if before.board.post_at(id) is some(post) { after.board.post_at(id) == post }
    }
}

spec fn has_received(state: State, id: PostId) -> Bool {
  state.side != id.side and state.link.arrived(state.board, id) is not none
}

spec fn received_just(before: State, after: State, posts: [Post]) -> Bool {
  every id: PostId {
    has_received(after, id) == (has_received(before, id) or any post in posts { post.id == id })
  }
}

// Whether the bundle asks for exactly the posts that are known of and haven't arrived.
spec fn asks_for_gaps(state: State, bundle: Bundle) -> Bool {
  bundle.receipt.heard_of == state.link.heard_of and every id: PostId {
    if id.side != bundle.from {
      spans.covers(bundle.receipt.wanted, id.number)
        == (id.number <= state.link.heard_of and not has_received(state, id))
    }
  }
}

proof fn a_bundle_stays_true(before: State, after: State, bundle: Bundle) {
  require before.is_valid(),
    after.is_valid(),
    only_grew(before, after),
    could_have_sent(before, bundle)
  claim could_have_sent(after, bundle)

  agreement.same_posts_have_one_fingerprint(
    before.board,
    after.board,
    bundle.from.other(),
    bundle.receipt.shown,
  )
  written = before.board.shown.of(bundle.from)
  agreement.same_posts_have_one_fingerprint(before.board, after.board, bundle.from, written)
}

// ## Each change keeps the sides in step

fn upload(edit here: State, there: State, id: Str, owner: Str, name: FileName, bytes: [u8]) {
  proved require are_in_step(here, there)
  claim are_in_step(here, there), only_grew(old here, here)
  claim received_just(old here, here, [])

  size = FileSize.of(bytes.size) else return
  if here.uploads.rows.has(id) { return }
  here.add_upload(id, owner, File { name, size, sha256: hash_of(bytes) }, bytes, Moment.epoch())
}

fn publish(edit here: State, there: State, draft: Draft, limit: DailyLimit) {
  proved require are_in_step(here, there)
  claim are_in_step(here, there), only_grew(old here, here)
  claim received_just(old here, here, [])

  _ = here.publish(draft, limit) catch _ {}
}

fn request_file(edit here: State, there: State, id: PostId, position: Position) {
  proved require are_in_step(here, there)
  claim are_in_step(here, there), only_grew(old here, here)
  claim received_just(old here, here, [])

  _ = here.request_file(id, position)
}

fn export(edit here: State, there: State, plan: Plan) -> Bundle {
  proved require are_in_step(here, there)
  claim are_in_step(here, there), only_grew(old here, here)
  claim if succeeds {
    could_have_sent(here, result) and result.number > there.link.newest_imported
  }

  claim received_just(old here, here, []), here.link.heard_of == old here.link.heard_of
  claim if succeeds {
    result.sent == here.link.sent and asks_for_gaps(here, result)
  }

  here.export(plan)
}

fn receive(edit here: State, there: State, bundle: Bundle) {
  proved require are_in_step(here, there), could_have_sent(there, bundle)
  claim succeeds
  claim are_in_step(here, there), only_grew(old here, here)
  claim received_just(old here, here, bundle.posts)
  claim here.link.sent == old here.link.sent, bundle.sent <= here.link.heard_of
  claim if bundle.number > old here.link.newest_imported {
    here.link.to_resend == bundle.receipt.wanted
  }

  proof agreement.same_posts_have_one_fingerprint(
    there.board,
    here.board,
    bundle.from.other(),
    bundle.receipt.shown,
  )
  spec shown = here.board.shown.of(bundle.from)
  proof agreement.same_posts_have_one_fingerprint(here.board, there.board, bundle.from, shown)
  _ = here.receive(bundle)
}

fn release(edit here: State, there: State, limit: Int) {
  proved require are_in_step(here, there)
  claim are_in_step(here, there), only_grew(old here, here)
  claim received_just(old here, here, [])

  _ = here.release(limit)
}

// ## So does any voyage

// A side, with every bundle that it has exported, and every post that has been carried to it.
pub data Station { state: State, exported: List<Bundle> = [], carried_in: List<Post> = [] }

// `receive` takes any of the other side's bundles so far, so they may be lost, repeated or come in
// any order. An import is a `receive` and some `release`s, with anything else in between.
pub type Event =
  | upload(id: Text, owner: Text, name: FileName, bytes: List<u8>)
  | publish(Draft, DailyLimit)
  | request_file(PostId, Position)
  | export(Plan)
  | receive(Int)
  | release(Int)

pub spec fn Station.was_brought(self, id: PostId) -> Bool {
  any post in @carried_in { post.id == id }
}

spec fn Station.has_true_records(self) -> Bool {
  (every bundle in @exported { could_have_sent(@state, bundle) })
    and every id: PostId { has_received(@state, id) == @was_brought(id) }
}

pub spec fn are_sailing(here: Station, there: Station) -> Bool {
  are_in_step(here.state, there.state) and here.has_true_records() and there.has_true_records()
}

fn act(edit here: Station, there: Station, event: Event) {
  proved require are_sailing(here, there)
  claim succeeds and are_sailing(here, there)

  spec before = here.state
  spec earlier = here.exported
  match event {
    :upload(id, owner, name, bytes) => upload(edit here.state, there.state, id, owner, name, bytes)
    :publish(draft, limit) => publish(edit here.state, there.state, draft, limit)
    :request_file(id, position) => request_file(edit here.state, there.state, id, position)
    :export(plan) => {
      here.exported.push(export(edit here.state, there.state, plan)) catch TooSmall(_) {}
    }
    :release(limit) => release(edit here.state, there.state, limit)
    :receive(index) => if there.exported.get(index) is some(bundle) {
      receive(edit here.state, there.state, bundle)
      here.carried_in.extend(bundle.posts)
    }
  }

  prove every bundle in earlier { could_have_sent(here.state, bundle) } by {
    a_bundle_stays_true(before, here.state, bundle)
  }
}

// Returns the ship and the shore after these events. No import on the way is refused.
pub fn sail(events: [(Side, Event)]) -> (Station, Station) {
  claim succeeds and are_sailing(result.0, result.1) and are_sailing(result.1, result.0)

  var ship = Station { state: State { side: :ship } }
  var shore = Station { state: State { side: :shore } }
  for (side, event) in events {
    invariant are_sailing(ship, shore) and are_sailing(shore, ship)

    match side {
      :ship => act(edit ship, shore, event)
      :shore => act(edit shore, ship, event)
    }
  }

  (ship, shore)
}

// ## What that means to a reader
// `sail` shows that the `are_sailing` which these require is true at every point of every voyage.

// This is true whenever an import has finished.
pub spec fn Station.is_settled(self) -> Bool { @state.link.is_settled(@state.board) }

// Each post comes after the very posts that its author saw, and not just ones with their numbers.
pub proof fn predecessors_are_what_the_author_saw(
  here: Station,
  there: Station,
  id: PostId,
  earlier_id: PostId,
) {
  require are_sailing(here, there), there.state.side == id.side
  claim if here.state.board.post_at(id) is some(post) and post.follows(earlier_id) {
    there.state.board.post_at(id) == post
      and here.state.board.post_at(earlier_id) is some(earlier)
      and there.state.board.post_at(earlier_id) == earlier
  }
}

// What's shown depends only on which posts have been brought, and not on the order or how often.
pub proof fn the_order_of_imports_is_ignored(here: Station, there: Station, id: PostId) {
  require are_sailing(here, there), here.is_settled(), there.state.side == id.side
  claim if every number: Number {
    number > id.number or here.was_brought(PostId { ..id, number })
  } {
    here.state.board.post_at(id) is some(post) and there.state.board.post_at(id) == post
  } else {
    here.state.board.post_at(id) is none
  }

  shown = here.state.board.shown.of(id.side)
  if shown < id.number {
    next = PostId { ..id, number: shown + 1 }
    the_next_post_is_not_held(here.state, there.state, next)
  }
}

// Had it arrived, it would have been shown, since all that its author saw is on this board.
proof fn the_next_post_is_not_held(here: State, there: State, next: PostId) {
  require are_in_step(here, there), here.link.is_settled(here.board), there.side == next.side
  require next.number == here.board.shown.of(next.side) + 1
  claim not has_received(here, next)

  prove here.board.post_at(next) is none

  post = here.link.held.row(next.number) else return
  if next.number > 1 {
    last = PostId { ..next, number: next.number - 1 }
    prove here.board.post_at(last) is some(before)
      and there.board.post_at(last) == before
      and before.seen <= post.seen
  }
}

// Whether every post that the other side has written has been in some bundle imported here.
pub spec fn Station.was_brought_all_from(self, there: Station) -> Bool {
  every id: PostId {
    if there.state.side == id.side and there.state.board.post_at(id) is not none {
      @was_brought(id)
    }
  }
}

pub proof fn fully_exchanged_boards_look_alike(ship: Station, shore: Station) {
  require are_sailing(ship, shore), are_sailing(shore, ship)
  require ship.was_brought_all_from(shore), ship.is_settled()
  require shore.was_brought_all_from(ship), shore.is_settled()
  claim look_alike(ship.state.board, shore.state.board)

  prove every id: PostId {
    ship.state.board.post_at(id) == shore.state.board.post_at(id)
  } by {
    // Whichever side wrote the post, the other shows it too.
    if shore.state.side == id.side {
      shows_all_from(ship, shore, id)
    } else {
      shows_all_from(shore, ship, id)
    }
  }

  agreement.same_posts_look_alike(ship.state.board, shore.state.board)
}

proof fn shows_all_from(here: Station, there: Station, id: PostId) {
  require are_sailing(here, there), here.is_settled(), there.state.side == id.side
  require here.was_brought_all_from(there)
  claim here.state.board.post_at(id) == there.state.board.post_at(id)

  the_order_of_imports_is_ignored(here, there, id)
}

// `crossed_with` and `unseen_with` need this of both sides' posts, to leave no reply out.
pub proof fn neither_side_forgets(here: Station, there: Station, side: Side) {
  require are_sailing(here, there)
  claim here.state.board.never_forgets(side)
}

// ## Lost bundles

spec fn due_from(state: State, side: Side) -> [Int] { state.link.due(state.board.shown.of(side)) }

// Whether each post that was written there has either arrived here, or is due to be sent.
spec fn nothing_is_stranded(here: State, there: State, from: Side) -> Bool {
  every id: PostId {
    if id.side == from and there.board.post_at(id) is not none {
      has_received(here, id) or due_from(there, from).has(id.number)
    }
  }
}

// Whatever was lost before, one bundle tells of it, one asks for it, and one brings it. If that one
// is full, the rest are due for the next. It fails only if an export has too little room.
// With `requests_only`, the one that asks has no posts.
pub fn recover(
  edit here: State,
  edit there: State,
  from: Side,
  room: Room,
  requests_only: Bool = false,
) -> Bundle {
  proved require are_in_step(here, there), there.side == from
  claim succeeds or fails TooSmall
  claim if succeeds {
    nothing_is_stranded(here, there, from)
      and room.takes_no_more(result, there.board, due_from(there, from))
  }

  news = export(edit there, here, Plan { room })
  receive(edit here, there, news)
  prove here.link.heard_of == there.link.sent

  ask(edit here, edit there, from, room, requests_only)
  bring(edit here, edit there, from, room)
}

fn ask(edit here: State, edit there: State, from: Side, room: Room, requests_only: Bool) {
  proved require are_in_step(here, there), there.side == from, here.link.heard_of == there.link.sent
  claim succeeds or fails TooSmall
  claim are_in_step(here, there), there.side == from
  claim if succeeds { nothing_is_stranded(here, there, from) }

  request = export(edit here, there, Plan { room, requests_only })

  // A fresh bundle is the newest, so its request is acted on.
  prove request.number > there.link.newest_imported
  receive(edit there, here, request)
}

fn bring(edit here: State, edit there: State, from: Side, room: Room) -> Bundle {
  proved require are_in_step(here, there),
    there.side == from,
    nothing_is_stranded(here, there, from)
  claim succeeds or fails TooSmall
  claim if succeeds {
    nothing_is_stranded(here, there, from)
      and room.takes_no_more(result, there.board, due_from(there, from))
  }

  spec was_due = due_from(there, from)
  bundle = export(edit there, here, Plan { room })
  prove was_due == link.numbers_of(bundle.posts) + due_from(there, from)
  receive(edit here, there, bundle)
  bundle
}
