// The stored data, and the rules that every change to it has to follow.
import server/saved_state { Tx }
import server/store
import ./board { Board, DayKey, Draft, day_key, key }
import ./bundle { Bundle, Piece }
import ./contents { Contents }
import ./file { File, FileId, Position, all_bytes, hash_of }
import ./inbox { Arrival, Inbox, RequestList }
import ./link { Link, Refusal }
import ./outbox { Outbox }
import ./post { Count, Number, Post, PostId, Side }
import ./room { Room }
import ./spans { Span }
import ./split { Split }
import ./unread { Bookmarks }
import ./uploads { NotAttachable, Upload, Uploads }

pub type State {
  pub side: Side? = none,  // This is set at the first start, before any request.
  pub board: Board = Board.new(),
  pub link: Link = Link.new(),
  pub bookmarks: Bookmarks = Bookmarks.new(),
  pub split: Split = Split.new(),
  pub uploads: Uploads = Uploads.new(),
  pub contents: Contents = Contents.new(),
  pub outbox: Outbox = Outbox.new(),
  pub inbox: Inbox = Inbox.new(),
}

pub State is store.Tables

pub const database = saved_state.Database<State>.new()

pub fn State.here(self) -> Side { @side else panic("main sets the side before it serves") }

pub spec fn State.is_valid(self) -> Bool {
  @board.is_whole()
    and @board.is_ordered()
    and @board.is_derived()
    and @bookmarks.are_within(@board)
    and every side: Side {
      if @side is none or @side == side { @link.fits(@board, side) and @remembers(side) }
    }
}

// This side still has whatever its posts say that it had received.
spec fn State.remembers(self, here: Side) -> Bool {
  @board.never_forgets(here) and every id: PostId, received: PostId {
    if id.side == here
        and received.side != here
        and @board.post_at(id) is some(post)
        and post.came_after(received) {
      @link.arrived(@board, received) is not none
    }
  }
}

pub proof fn a_new_state_is_valid() { claim State {}.is_valid() }

pub fn State.add_upload(edit self, id: Str, owner: Str, file: File, bytes: [u8], now: Moment) {
  @uploads.add(id, owner, file, now)
  @contents.add(id, 1, bytes)
}

pub fn State.discard_upload(edit self, id: Str) {
  @uploads.remove(id)
  @contents.remove(id)
}

// How many posts each member may write in a UTC day.
pub data DailyLimit { posts: Int = 200 } where 1 <= posts <= 1_000_000

pub data OverLimit {}

// Returns none if the draft answers a post that isn't on the board.
pub fn State.publish(edit self, draft: Draft, limit: DailyLimit) -> PostId? {
  claim if (old self).is_valid() and @side is some(here) { @remembers(here) }

  // A reply is turned away just when what it answers isn't on the board.
  claim if (old self).is_valid() {
    (succeeds and result is none)
      == (draft.subject is :reply_to(parent) and (old @board).post_at(parent) is none)
  }

  // The post's predecessors are exactly what was on the board, and it records what was being held.
  claim if (old self).is_valid() and succeeds and result is some(id) {
    @board.post_at(id) is some(post)
      and post.author == draft.author
      and post.text == draft.text
      and post.subject == draft.subject
      and (every other: PostId {
        post.follows(other) == ((old @board).post_at(other) is not none)
      })
      and (every n: Number {
        spans.covers(post.held, n) == (@link.held.row(n) is not none)
      })
  }

  // It has the files that were asked for, and is refused for them just if they can't be attached.
  claim if fails NotAttachable(_) { not @uploads.are_attachable(draft.author, draft.upload_ids) }
  claim if succeeds and result is some(id) {
    (old @uploads).are_attachable(draft.author, draft.upload_ids)
      and @board.post_at(id) is some(post)
      and (old @uploads).have_files(draft.upload_ids, post.files)
  }

  // The limit stops just an author who has reached it, and that changes nothing.
  claim if fails { identical(self, old self) }
  claim if @side is some(here) {
    written = (old @board).written_in(day_key(here, draft.author, draft.written_at))
    (if fails OverLimit(_) { written >= limit.posts })
      and (if succeeds { result is none or written < limit.posts })
  }

  // A post counts once toward its author's day, and toward nobody else's.
  claim if succeeds and @side is some(here) {
    every day: DayKey {
      counts = result is not none and day == day_key(here, draft.author, draft.written_at)
      @board.written_in(day) == (old @board).written_in(day) + if counts { 1 } else { 0 }
    }
  }

  if draft.subject is :reply_to(parent) and not @board.has(parent) { return none }
  files = @uploads.files_for(draft.author, draft.upload_ids)
  if @board.written_in(day_key(@here(), draft.author, draft.written_at)) >= limit.posts {
    fail OverLimit {}
  }

  held = spans.of(@link.held.all().keys())
  prove every n: Number { spans.covers(held, n) == (@link.held.row(n) is not none) }
  id = @board.write(@here(), draft, held, files)
  @uploads.attach(draft.upload_ids, id.number)
  @outbox.offer(@board.entry(id).post)
  id
}

// Returns none unless the post is on the board, and has such a file.
pub fn State.file_at(self, id: PostId, position: Position) -> File? {
  (try @board.posts.get(key(id))).post.files.get(position - 1)
}

// Returns none unless this side wrote the post.
pub fn State.own_files(self, id: PostId) -> List<FileId>? {
  if id.side != @here() { return none }
  (try @board.posts.get(key(id))).post.file_ids()
}

// Returns how much is here of a file on the board, given the side that attached it.
pub fn State.arrival(self, from: Side, id: FileId) -> Arrival {
  if from == @here() { Arrival { missing: [] } } else { @inbox.of(id) }
}

// Returns false if the board has no such file.
pub fn State.request_file(edit self, id: PostId, position: Position) -> Bool {
  file = @file_at(id, position) else return false
  if id.side != @here() { @inbox.want(file.id(id.number, position)) }
  true
}

// Returns none until the file is whole.
pub fn State.download(self, from: Side, id: FileId) -> List<u8>? {
  claim if result is some(bytes) { hash_of(bytes) == id.sha256 }

  if @arrival(from, id).state() is not :here { return none }
  bytes = @read(from, id, all_bytes(id.size))
  if hash_of(bytes) != id.sha256 { panic("a file's bytes are the ones that were attached") }
  bytes
}

fn State.read(self, from: Side, id: FileId, span: Span) -> List<u8> {
  label = if from == @here() { @uploads.id_at(id.number, id.position) } else { inbox.label(id) }
  @contents.read(label, span)
}

// What one export is to carry.
pub data Plan {
  room: Room = Room {},
  resend: Bool = false,         // whether all that isn't confirmed is due again
  first: List<FileId> = [],     // These go ahead of other files, and not of posts.
  damaged: List<FileId> = [],   // These are left out.
  requests_only: Bool = false,  // With this, only the room's bytes matter.
} where room.posts > 0

pub fn State.export(edit self, plan: Plan) -> Bundle {
  claim if (old self).is_valid() { @is_valid() }
  claim if succeeds { result.carried_size() <= plan.room.bytes }
  claim if succeeds and plan.requests_only { result.posts == [] and result.pieces == [] }

  // Its checkpoints are those of this side's own posts.
  claim if succeeds and (old self).is_valid() {
    every checkpoint in result.checkpoints {
      checkpoint.count <= @board.shown.of(result.from)
        and checkpoint.fingerprint == @board.fingerprint_at(result.from, checkpoint.count)
    }
  }

  bundle = if plan.requests_only { @export_requests(plan.room) } else { @export_ordinary(plan) }
  plan.room.check(bundle)
  bundle
}

// If the room is too small, the store undoes a `resend` with the rest of the failed change.
fn State.export_ordinary(edit self, plan: Plan) -> Bundle {
  // Files get no room while a post is waiting, and only other posts keep one waiting.
  claim if succeeds and (old self).is_valid() {
    waiting = @link.due(@board.shown.of(result.from))
    (waiting == [] or (result.pieces == [] and result.requests == []))
      and plan.room.takes_no_more(result, @board, waiting)
  }

  var bundle = @start_bundle(plan)
  if @link.next_due(@board.shown.of(@here())) is none { @add_files(edit bundle, plan) }
  bundle
}

// Returns a bundle that has only its posts so far, and settles which files' bytes are due.
fn State.start_bundle(edit self, plan: Plan) -> Bundle {
  if plan.resend {
    @link.resend_unconfirmed()
    @outbox.resend_unconfirmed()
  }

  bundle = @link.make_bundle(@board, @here(), plan.room)

  // If the other side has lost a post that it once confirmed, it has lost the files too.
  for post in bundle.posts { @outbox.offer(post) }
  for id in plan.damaged { @outbox.set_aside(id) }
  bundle
}

// Returns the bytes that such an export would choose from, in its order, without reading any.
pub fn State.bytes_in_line(self, plan: Plan) -> List<(FileId, Span)> {
  var trial = copy self, unlimited = Int.max_value()

  // allow(lost-edit): This is a dry run.
  number = trial.start_bundle(plan).number
  trial.outbox.take_pieces(plan.first, number, edit unlimited)
}

// Reads some of this side's bytes, only so that the store stops the task if they're damaged.
pub fn State.try_reading(self, id: FileId, span: Span) -> Int { @read(@here(), id, span).size }

// Fills the room that the bundle's posts have left. Requests get up to a tenth of the bundle before
// the pieces do. With no limit, two sides that both had many would never send a piece.
fn State.add_files(edit self, edit bundle: Bundle, plan: Plan) {
  var left = plan.room.bytes - bundle.carried_size()

  // This only measures the requests. They're chosen after the pieces, to get what those leave too.
  reserved = @inbox.requests(bundle.receipt.shown, min(left, plan.room.bytes / 10)).size
  left -= reserved
  bundle.pieces = @outbox.take_pieces(plan.first, bundle.number, edit left).map(((file, span)) => {
    Piece { file, first: span.first, bytes: @read(@here(), file, span) }
  })

  @add_requests(edit bundle, left + reserved)
}

// Makes a bundle with no posts or pieces, whose room is all for requests.
fn State.export_requests(edit self, room: Room) -> Bundle {
  // No waiting post stops it, and it confirms and asks for the same posts as any other bundle.
  claim if @side is some(here) {
    empty = (old @link).empty_bundle(@board, here)
    if succeeds { result.receipt == empty.receipt } else { empty.carried_size() > room.bytes }
  }

  // What's due stays due.
  claim every written: Count { @link.due(written) == (old @link).due(written) }
  claim identical(@outbox, old @outbox)

  var bundle = @link.make_bundle(@board, @here(), Room { ..room, posts: 0 })
  @add_requests(edit bundle, room.bytes - bundle.carried_size())
  bundle
}

fn State.add_requests(edit self, edit bundle: Bundle, room_left: Int) {
  RequestList { requests, extent, .. } = @inbox.requests(bundle.receipt.shown, room_left)
  if extent is :part { @inbox.end_turn(requests) }
  bundle.requests = requests
  bundle.request_list = extent
}

// Returns why `receive` would refuse the bundle, if it would.
pub fn State.refusal(self, bundle: Bundle) -> Refusal? { @link.refusal(@board, @here(), bundle) }

// Puts the bundle's new posts in the hold, keeps its pieces, and returns how many posts were new.
pub fn State.receive(edit self, bundle: Bundle) -> Int {
  claim if (old self).is_valid() { @is_valid() }
  claim if fails { identical(self, old self) }
  claim if bundle.number <= old @link.newest_imported { identical(@outbox, old @outbox) }

  is_newest = bundle.number > @link.newest_imported
  new_count = @link.receive(@board, @here(), bundle)
  if is_newest { @outbox.take_requests(@board, @here(), bundle) }
  for post in bundle.posts { @inbox.want_small_files(post) }
  for piece in bundle.pieces { @inbox.add(piece, edit @contents) }
  new_count
}

// Shows up to `limit` held posts, and returns how many it showed.
pub fn State.release(edit self, limit: Int) -> Int {
  claim if (old self).is_valid() { @is_valid() }

  @link.release(edit @board, @here(), limit)
}

pub fn State.has_ready_post(self) -> Bool {
  claim if @is_valid() { result == not @link.is_settled(@board) }

  @link.next_ready(@board, @here()) is not none
}

pub State is saved_state.Stored {
  keeps_members = true

  fn rules(before: State, after: State, edit tx: Tx) {
    // A new field won't compile until it's listed here.
    State { side, board, link, bookmarks, split, uploads, contents, outbox, inbox } = after

    kept_side =
      tx.keeps_rule("a copy never changes sides", before.side is none or side == before.side)
    proved require kept_side

    posts_stay = board.posts.all_old_rows(before.board.posts, _ => false)
    kept_posts_stay = tx.keeps_rule("a post is never changed or removed", posts_stay)
    proved require kept_posts_stay

    in_order = board.posts.all_changes(before.board.posts, (_, _, added) => {
      if added is some(entry) { has_predecessors(board, entry.post) } else { true }
    })

    tx.guard_rule("a post appears only with its predecessors", in_order)

    none_dropped = link.held.all_changes(before.link.held, (_, was, _) => {
      if was is some(post) { board.posts.get(key(post.id))?.post == post } else { true }
    })

    tx.guard_rule("a held post leaves the hold only for the board", none_dropped)

    checkpoints_stay = link.checkpoints.all_changes(before.link.checkpoints, (count, was, _) => {
      was is none or count <= board.shown.of(after.here().other())
    })

    tx.guard_rule("a checkpoint stays until the board reaches it", checkpoints_stay)

    counts_rise = before.split.refusals <= split.refusals
      and before.split.cleared <= split.cleared <= before.split.refusals
    tx.guard_rule("a refusal stays counted, and is cleared only afterward", counts_rise)

    only_own = bookmarks.rows.all_changes(
      before.bookmarks.rows,
      ((member_id, _), _, _) => member_id == tx.user_id,
    )
    kept_only_own = tx.keeps_rule("a member moves only their own bookmarks", only_own)
    proved require kept_only_own

    none_ahead = bookmarks.rows.all_new_values(
      before.bookmarks.rows,
      bookmark => bookmark.through,
      through => through.is_within(board.shown),
    )
    tx.guard_rule("a post can't be marked as read before it appears", none_ahead)

    uploads_last = uploads.rows.all_changes(before.uploads.rows, (_, was, now) => {
      upload = was else return true
      upload.slot is none
        and if now is some(kept) {
          Upload { ..kept, slot: none } == upload
        } else {
          upload.expires <= tx.now
        }
    })

    tx.guard_rule("an upload lasts until it expires, or for good once it's attached", uploads_last)

    bytes_stay = contents.chunks.all_changes(before.contents.chunks, ((label, _), was, _) => {
      was is none or (before.uploads.rows.has(label) and not uploads.rows.has(label))
    })

    tx.guard_rule("a file's bytes stay as they are, unless its upload is discarded", bytes_stay)

    only_attached =
      outbox.rows.all_changes(before.outbox.rows, (id, _, _) => board.has_file(after.here(), id))
    tx.guard_rule("only a file on one of this side's posts is sent", only_attached)

    arrivals_stay = inbox.rows.all_changes(before.inbox.rows, (id, _, _) => {
      (was, now) = (before.inbox.of(id), inbox.of(id))
      now.missing_bytes() <= was.missing_bytes() and (now.is_wanted or not was.is_wanted)
    })

    tx.guard_rule("a file stays wanted, and never lacks more than it did", arrivals_stay)

    turns_come = before.inbox.turns_taken <= inbox.turns_taken
      and inbox.rows.all_new_values(
        before.inbox.rows,
        arrival => arrival.turn,
        turn => turn <= inbox.turns_taken + 1,
      )
    tx.guard_rule("no request goes further back than the end of the line", turns_come)

    if not tx.skips_proof {
      proved require if before.is_valid() { after.is_valid() }
      proved require if before.is_valid() { none_dropped }

      // However much happens in between, a bundle that's been imported has nothing left to tell.
      proved require every bundle: Bundle {
        if before.is_valid()
            and before.side == bundle.from.other()
            and before.link.has_taken_in(before.board, bundle) {
          link.has_taken_in(board, bundle)
        }
      }
    }
  }
}

// This looks for the latest predecessor from each side, which came with its own in turn.
fn has_predecessors(board: Board, post: Post) -> Bool {
  (post.id.number == 1 or board.posts.has((post.id.side.name, post.id.number - 1)))
    and (post.seen == 0 or board.posts.has((post.id.side.other().name, post.seen)))
}
