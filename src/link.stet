// This side's half of the exchange: what it has to send, what it's holding back, and what it lacks.
import server/store
import ./board { Board }
import ./bundle { Bundle, Checkpoint, Receipt }
import ./post { Count, Number, Post, PostId, Side }
import ./room { Room, TooSmall, added_size, digits, fixed_size, size_of, size_with }
import ./spans { Span }

pub type Link {
  // The other side's posts that have arrived before their predecessors, by number.
  pub readonly held: store.Table<Number, Post> = store.Table(),
  // The fingerprints in its bundles' checkpoints, by count, until the board reaches that count.
  pub readonly checkpoints: store.Table<Number, Text> = store.Table(),
  pub readonly heard_of: Count = 0,  // how many posts the other side is known to have exported
  pub readonly newest_imported: Count = 0,  // the highest number of a bundle that's been imported

  pub readonly bundles_made: Count = 0,
  pub readonly sent: Count = 0,       // how many of this side's posts have been exported
  pub readonly confirmed: Count = 0,  // how many of those the other side has said that it shows
  pub readonly to_resend: List<Span> = [],
}

pub Link is store.Tables

pub fn Link.new() -> Link { Link {} }

// The hold has only the other side's posts, which are known of and aren't on the board. And
// no more posts count as sent than have been written.
pub spec fn Link.fits(self, board: Board, here: Side) -> Bool {
  @sent <= board.shown.of(here)
    and board.shown.of(here.other()) <= @heard_of
    and every number: Number {
      if @held.row(number) is some(post) {
        post.id == PostId { side: here.other(), number }
          and board.shown.of(here.other()) < number <= @heard_of
      }
    }
}

// This side's copy of one of the other side's posts, whether it's shown or held.
pub spec fn Link.arrived(self, board: Board, id: PostId) -> Post? {
  board.post_at(id) else @held.row(id.number)
}

// The fingerprint of the other side's first posts, if they're shown or a bundle has given it.
pub spec fn Link.known_fingerprint(self, board: Board, side: Side, count: Number) -> Text? {
  if count <= board.shown.of(side) {
    board.fingerprint_at(side, count)
  } else {
    @checkpoints.row(count)
  }
}

// ## Exporting

// The numbers of the posts that are waiting for a bundle: those asked for, and then the new ones.
pub spec fn Link.due(self, written: Count) -> [Int] {
  claim every n: Int {
    result.has(n) == (spans.covers(@to_resend, n) or @sent < n <= written)
  }

  new = range_list(@sent + 1, written + 1)
  prove every n in @sent + 1..=written { new[n - @sent - 1] == n }
  spans.listed(@to_resend) + new
}

pub spec fn numbers_of(posts: [Post]) -> [Int] { posts.map(post => Int(post.id.number)) }

// Returns how many posts are waiting for a bundle.
pub fn Link.due_count(self, board: Board, here: Side) -> Int {
  @to_resend.sum(span => span.size()) + board.shown.of(here) - @sent
}

// Returns the other side's posts that are known to exist, and haven't arrived.
pub fn Link.gaps(self, board: Board, here: Side) -> List<Span> {
  claim if @fits(board, here) {
    every n: Number {
      spans.covers(result, n)
        == (board.shown.of(here.other()) < n <= @heard_of and @held.row(n) is none)
    }
  }

  spans.gaps(@held.all().keys(), board.shown.of(here.other()), @heard_of)
}

// Makes every post due again that the other side hasn't confirmed, without waiting to be asked.
pub fn Link.resend_unconfirmed(edit self) {
  claim every n in @confirmed + 1..=@sent { spans.covers(@to_resend, n) }

  if @confirmed < @sent { @to_resend = [Span { first: @confirmed + 1, last: @sent }] }
}

// Posts that were asked for go first, since the other side can't show later ones without them.
pub fn Link.next_due(self, written: Count) -> Number? {
  claim if @sent <= written { (result is none) == (@due(written) == []) }

  if @to_resend.first() is some(span) { return span.first }
  if @sent == written { none } else { @sent + 1 }
}

fn Link.take_next_post(edit self, written: Count) -> Number? {
  claim result == (old self).next_due(written)
  claim if old @sent <= written {
    @sent <= written
      and if result is some(number) {
        (old self).due(written) == [Int(number)] + @due(written)
      } else {
        (old self).due(written) == [] and @due(written) == []
      }
  }

  if spans.take_first(edit @to_resend) is some(number) { return number }
  if @sent == written { return none }
  @sent += 1
  @sent
}

// A post and the next one share a checkpoint, whichever bundles they go in. So the other side can
// tell whether one really was written after the other, and not after another with its number.
fn checkpoints_around(posts: [Post], board: Board, here: Side) -> List<Checkpoint> {
  claim every checkpoint in result {
    checkpoint.fingerprint == board.fingerprint_at(here, checkpoint.count)
      and any post in posts { checkpoint.count <= post.id.number }
  }

  claim every post in posts, count: Number {
    if count == post.id.number or count == post.id.number - 1 {
      any checkpoint in result { checkpoint.count == count }
    }
  }

  var counts = Set<Number>()
  for post in posts {
    if post.id.number > 1 { counts.add(post.id.number - 1) }
    counts.add(post.id.number)
  }

  counts.keys().map(count => Checkpoint { count, fingerprint: board.fingerprint(here, count) })
}

// Returns the next bundle as it is before any post is added. Only `make_bundle` uses up its number.
pub fn Link.empty_bundle(self, board: Board, here: Side) -> Bundle {
  shown = board.shown.of(here.other())
  receipt = Receipt {
    shown,
    heard_of: @heard_of,
    wanted: @gaps(board, here),
    fingerprint: board.fingerprint(here.other(), shown),
    newest_imported: @newest_imported,
  }

  Bundle { from: here, number: @bundles_made + 1, sent: @sent, posts: [], receipt }
}

// With room for no posts, the bundle only confirms and asks, whatever is waiting.
pub fn Link.make_bundle(edit self, board: Board, here: Side, room: Room = Room {}) -> Bundle {
  claim if (old self).fits(board, here) { @fits(board, here) }
  claim if succeeds { result.pieces == [] and result.requests == [] }

  // It fails only if it can't fit the first post that's due, or an empty bundle.
  claim if fails { identical(self, old self) }
  claim if fails TooSmall(small) and board.is_whole() {
    empty = @empty_bundle(board, here)
    small.needed > room.bytes
      and small.needed
        == if room.posts > 0 and @next_due(board.shown.of(here)) is some(number) {
          size_with(empty, board.entry(PostId { side: here, number }).post)
        } else {
          empty.carried_size()
        }
  }

  claim if succeeds {
    result.from == here
      and result.receipt.heard_of == @heard_of
      and result.sent == @sent
      and @sent >= old @sent
      and result.number == @bundles_made
      and @bundles_made > old @bundles_made
  }

  // It asks for exactly the posts that are known of and haven't arrived.
  claim if succeeds and board.is_whole() and (old self).fits(board, here) {
    every id: PostId {
      if id.side != here {
        spans.covers(result.receipt.wanted, id.number)
          == (id.number <= @heard_of and @arrived(board, id) is none)
      }
    }
  }

  // It confirms just what's on the board.
  claim if succeeds {
    result.receipt.shown == board.shown.of(here.other())
      and result.receipt.fingerprint == board.fingerprint_at(here.other(), result.receipt.shown)
  }

  // It carries the first posts that were due, and the rest stay due only if it's full.
  claim if succeeds and board.is_whole() {
    every post in result.posts { board.post_at(post.id) == post }
  }

  claim if succeeds and board.is_whole() and old @sent <= board.shown.of(here) {
    (old self).due(board.shown.of(here)) == numbers_of(result.posts) + @due(board.shown.of(here))
      and room.takes_no_more(result, board, @due(board.shown.of(here)))
  }

  written = board.shown.of(here)
  empty = @empty_bundle(board, here)
  var posts = List<Post>(), bytes = fixed_size(empty)
  while posts.size < room.posts {
    invariant bytes == fixed_size(empty) + size_of(posts)
    invariant if board.is_whole() and old @sent <= written {
      @sent <= written and (old self).due(written) == numbers_of(posts) + @due(written)
    }

    number = @next_due(written) else break
    post = board.entry(PostId { side: here, number }).post
    added = added_size(posts, post)
    needed = bytes + added + digits(max(@sent, number))
    if needed > room.bytes {
      if posts.is_empty() { fail TooSmall { needed } }
      break
    }

    _ = @take_next_post(written)
    bytes += added
    posts.push(post)
  }

  if posts.is_empty() and empty.carried_size() > room.bytes {
    fail TooSmall { needed: empty.carried_size() }
  }

  @bundles_made += 1
  checkpoints = checkpoints_around(posts, board, here)
  Bundle { ..empty, sent: @sent, posts, checkpoints }
}

// ## Importing

// A side that loses some of its own posts, as by going back to a backup, gives their numbers to new
// ones. Merging after that would put replies under the wrong posts, so it's refused as `:diverged`.
pub type Refusal = own_bundle | diverged

pub fn Link.refusal(self, board: Board, here: Side, bundle: Bundle) -> Refusal? {
  claim if board.is_whole() {
    (result is none) == (bundle.from != here and @agrees_with(board, here, bundle))
  }

  if bundle.from == here { return :own_bundle }
  if not bundle.is_consistent() { return :diverged }
  Receipt { shown, heard_of, fingerprint, .. } = bundle.receipt
  if heard_of > board.shown.of(here) or fingerprint != board.fingerprint(here, shown) {
    return :diverged
  }

  if bundle.posts.any(post => @copy_of(board, post.id) is some(known) and known != post) {
    return :diverged
  }

  if bundle.checkpoints.any(checkpoint => @differs_at(board, bundle.from, checkpoint)) {
    return :diverged
  }

  none
}

fn Link.differs_at(self, board: Board, side: Side, checkpoint: Checkpoint) -> Bool {
  Checkpoint { count, fingerprint } = checkpoint
  if count <= board.shown.of(side) { return board.fingerprint(side, count) != fingerprint }
  @checkpoints.get(count) is some(known) and known != fingerprint
}

// Returns one of the other side's posts, if it has arrived.
fn Link.copy_of(self, board: Board, id: PostId) -> Post? {
  if board.has(id) { board.entry(id).post } else { @held.get(id.number) }
}

// Whether the bundle has nothing left to tell this side.
pub spec fn Link.has_taken_in(self, board: Board, bundle: Bundle) -> Bool {
  bundle.number <= @newest_imported
    and bundle.sent <= @heard_of
    and bundle.receipt.heard_of <= @sent
    and bundle.receipt.newest_imported <= @bundles_made
    and every post in bundle.posts { @arrived(board, post.id) == post }
    and every checkpoint in bundle.checkpoints {
      @known_fingerprint(board, bundle.from, checkpoint.count) is not none
    }
}

// Whether the bundle tells the same story as this side: it has heard of no post that this side
// hasn't written, shows the same ones, and gives no number to a second post or fingerprint.
pub spec fn Link.agrees_with(self, board: Board, here: Side, bundle: Bundle) -> Bool {
  bundle.receipt.heard_of <= board.shown.of(here)
    and bundle.receipt.fingerprint == board.fingerprint_at(here, bundle.receipt.shown)
    and bundle.has_one_post_per_number()
    and every post in bundle.posts {
      if @arrived(board, post.id) is some(known) { known == post }
    }
    and every checkpoint in bundle.checkpoints {
      if @known_fingerprint(board, bundle.from, checkpoint.count) is some(known) {
        known == checkpoint.fingerprint
      }
    }
}

// Puts the bundle's new posts in the hold, for `release` to show, and returns how many there were.
pub fn Link.receive(edit self, board: Board, here: Side, bundle: Bundle) -> Int {
  claim if fails { identical(self, old self) }
  claim if (old self).fits(board, here) { @fits(board, here) }
  claim if succeeds and board.is_whole() { @has_taken_in(board, bundle) }

  // Any bundle from the other side is accepted, however early or late, unless it disagrees.
  claim if board.is_whole() {
    succeeds == (bundle.from != here and (old self).agrees_with(board, here, bundle))
  }

  // Nothing that's held is lost or replaced, and only the bundle's posts are added.
  claim every n: Number {
    if (old @held).row(n) is some(post) {
      @held.row(n) == post
    } else if @held.row(n) is some(post) {
      bundle.posts.has(post)
    }
  }

  // The same goes for checkpoints.
  claim every count: Number {
    if (old @checkpoints).row(count) is some(fingerprint) {
      @checkpoints.row(count) == fingerprint
    } else if @checkpoints.row(count) is some(fingerprint) {
      any given in bundle.checkpoints { given.count == count and given.fingerprint == fingerprint }
    }
  }

  // What the newest bundle asks for becomes due, and an older one has no say in that.
  claim if succeeds {
    @to_resend
      == if bundle.number > old @newest_imported { bundle.receipt.wanted } else { old @to_resend }
  }

  // A bundle that's imported again changes nothing.
  claim if board.is_whole() and (old self).has_taken_in(board, bundle) { identical(self, old self) }

  if @refusal(board, here, bundle) is some(reason) { fail reason }

  // An older bundle's receipt is out of date, and a repeated one has been acted on.
  if bundle.number > @newest_imported {
    @newest_imported = bundle.number
    @confirmed = bundle.receipt.shown
    @to_resend = bundle.receipt.wanted
  }

  // These only move if this side has gone back to a backup from before some of its exports.
  @sent = max(@sent, bundle.receipt.heard_of)
  @bundles_made = max(@bundles_made, bundle.receipt.newest_imported)

  for checkpoint in bundle.checkpoints {
    Checkpoint { count, fingerprint } = checkpoint
    if count > board.shown.of(bundle.from) and not @checkpoints.has(count) {
      @checkpoints.insert(count, fingerprint)
    }
  }

  @heard_of = max(@heard_of, bundle.sent)
  var new_count = 0
  for at, post in bundle.posts {
    invariant if board.is_whole() {
      every i, each in bundle.posts {
        if @arrived(board, each.id) is some(known) { known == each } else { i >= at }
      }
    }

    if board.has(post.id) or @held.has(post.id.number) { continue }
    @held.insert(post.id.number, post)
    new_count += 1
  }

  new_count
}

// Whether every held post has a reason to wait.
pub spec fn Link.is_settled(self, board: Board) -> Bool {
  every number: Number {
    if @held.row(number) is some(post) {
      not board.has_predecessors_of(post) or board.contradicts(post)
    }
  }
}

// This says what being settled means to a reader.
pub proof fn a_held_post_lacks_a_predecessor(link: Link, board: Board, post: Post) {
  require board.is_whole(), link.is_settled(board)
  require link.held.row(post.id.number) == post, not board.contradicts(post)
  claim any id: PostId { post.follows(id) and board.post_at(id) is none }

  PostId { side, number } = post.id
  missing = if post.seen > board.shown.of(side.other()) {
    PostId { side: side.other(), number: post.seen }
  } else {
    PostId { side, number: number - 1 }
  }

  prove post.follows(missing) and board.post_at(missing) is none
}

// Returns the held post that can be shown now, if there is one.
pub fn Link.next_ready(self, board: Board, here: Side) -> Post? {
  claim if @fits(board, here) { (result is none) == @is_settled(board) }

  post = try @held.get(board.next_id(here.other()).number)
  if board.is_ready_for(post) { post } else { none }
}

// Moves up to `limit` posts from the hold to the board, and returns how many it moved.
pub fn Link.release(edit self, edit board: Board, here: Side, limit: Int) -> Int {
  claim if (old self).fits(old board, here) { @fits(board, here) }

  claim if (old board).is_whole() {
    board.is_whole()
      and (if (old board).is_ordered() { board.is_ordered() })
      and (if (old board).is_derived() { board.is_derived() })
  }

  // Only the limit stops it while there's a post that could be shown.
  claim if (old self).fits(old board, here) and result < limit { @is_settled(board) }

  // It shows that many of the other side's posts, and touches none of this side's.
  claim if (old self).fits(old board, here) {
    result >= 0
      and board.shown.of(here.other()) == (old board).shown.of(here.other()) + result
      and board.shown.of(here) == (old board).shown.of(here)
      and every id: PostId {
        if id.side == here {
          board.post_at(id) == (old board).post_at(id)
            and board.fingerprint_at(here, id.number) == (old board).fingerprint_at(here, id.number)
        } else {
          @arrived(board, id) == (old self).arrived(old board, id)
        }
      }
  }

  // A checkpoint is dropped only once the board has reached its count.
  claim if (old self).fits(old board, here) {
    every count: Number {
      @checkpoints.row(count) == (old @checkpoints).row(count)
        or (@checkpoints.row(count) is none and count <= board.shown.of(here.other()))
    }
  }

  var moved = 0
  while moved < limit {
    post = @next_ready(board, here) else break
    @held.remove(post.id.number)
    @checkpoints.remove(post.id.number)

    // allow(slow-guard): The test of readiness looks up one row.
    board.show(post)
    moved += 1
  }

  moved
}
