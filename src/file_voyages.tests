// Random voyages with files, in which bundles are lost, repeated and imported in any order, and a
// side may go back to a backup. The model keeps a flag for each byte, where the code keeps spans.
import random
import server/saved_state
import ./bundle { Bundle }
import ./file { FileId }
import ./post { Number, PostId, Side }
import ./room { Room }
import ./state { Plan, State }
import ./bare_side { files_of, new_side, noise, unpack, write_with_files }

// What a backup has: a side's data, and what the model knows of the other side's files there.
data Folder {
  state: State,
  arrived: Map<FileId, List<Bool>> = Map(),
  requested: Set<FileId> = Set(),
}

// The backup is taken after each post, so going back to it loses none of this side's own.
data Station {
  now: Folder,
  backup: Folder,
  attached: Map<FileId, List<u8>> = Map(),
  exported: List<Bundle> = [],
}

fn new_station(side: Side) -> Station {
  Station { now: Folder { state: new_side(side) }, backup: Folder { state: new_side(side) } }
}

fn Station.attach(edit self, files: [List<u8>]) {
  posted = write_with_files(edit @now.state, files)
  for at, id in @now.state.board.entry(posted).post.file_ids() { @attached[id] = files[at] }
  @backup = copy @now
}

fn Station.request(edit self, id: FileId) {
  post = PostId { side: @now.state.here().other(), number: id.number }
  is_shown = @now.state.board.has(post)
  expect @now.state.request_file(post, id.position) == is_shown
  if is_shown { @now.requested.add(id) }
}

// Returns the number of one of this side's posts, if it has any.
fn Station.any_post(self, edit rng: random.Rng) -> Number? {
  (try rng.choice(@attached.keys())).number
}

fn Station.export(edit self, resend: Bool = false, first: Number? = none) -> Bundle {
  (side, room) = (@now.state.here(), Room { bytes: 10_000 })
  files = first.map(number => files_of(@now.state, PostId { side, number })) else []
  var usual = copy @now.state
  bundle = @now.state.export(Plan { room, resend, first: files })
  if @now.state.link.due_count(@now.state.board, side) > 0 {
    expect bundle.pieces == [] and bundle.requests == []
  }

  // No file gets a piece while one whose turn is earlier has bytes due.
  turns = bundle.pieces.map(piece => turn_of(piece.file, first))
  expect turns.is_sorted()
  for id, _ in @attached {
    if turns.any(turn => turn_of(id, first) < turn) { expect @now.state.outbox.of(id).due == [] }
  }

  // Naming a post changes just which of the due bytes go now.
  if first is not none {
    ordinary = usual.export(Plan { room, resend })
    expect bundle.posts == ordinary.posts
    if @now.state.outbox.due_bytes_of(files) == 0 and not turns.any(turn => turn.0 == 0) {
      expect bundle == ordinary
    }

    for id, _ in @attached {
      expect sent_or_due(@now.state, bundle, id) == sent_or_due(usual, ordinary, id)
    }
  }

  bundle
}

// The named post's files go by position, and then the others by size, number and position.
fn turn_of(id: FileId, first: Number?) -> (Int, Int, Int) {
  (if id.number == first { 0 } else { id.size }, id.number, id.position)
}

// Returns how many times each of the file's bytes is in the bundle, or is still due.
fn sent_or_due(state: State, bundle: Bundle, id: FileId) -> List<u8> {
  var counts = List.filled(id.size, u8(0))
  sent = bundle.pieces.filter(piece => piece.file == id).map(piece => piece.span())
  for span in sent + state.outbox.of(id).due {
    for edit count in counts[span.first - 1..span.last] { count += 1 }
  }

  counts
}

// Returns how many of the bundle's bytes had already arrived.
fn Station.take_in(edit self, bundle: Bundle) -> Int {
  _ = unpack(edit @now.state, bundle)
  var repeated = 0
  for piece in bundle.pieces {
    edit flags = @now.arrived.get_or_insert(piece.file, List.filled(piece.file.size, false))
    for edit flag in flags[piece.first - 1..piece.span().last] {
      if flag { repeated += 1 }
      flag = true
    }
  }

  repeated
}

fn Station.check(self, there: Station) {
  (state, from) = (@now.state, there.now.state.here())
  var coming = 0
  for id, bytes in there.attached {
    if id.number > state.board.shown.of(from) { continue }
    lacking = id.size - (@now.arrived.get(id)?.count(flag => flag) else 0)
    is_wanted = id.size <= 50_000 or @now.requested.has(id)
    arrival = state.arrival(from, id)
    expect arrival.missing_bytes() == lacking
    expect arrival.state()
      == if lacking == 0 { :here } else if is_wanted { :coming } else { :on_request }
    expect state.download(from, id) == if lacking == 0 { some(bytes) } else { none }
    if is_wanted { coming += lacking }
  }

  expect state.inbox.coming_bytes(state.board.shown.of(from)) == coming
}

fn Station.step(edit self, there: Station, edit rng: random.Rng) {
  before = copy @now.state
  match rng.below(22) {
    0 | 1 => @attach(List.filled_by(1 + rng.below(2), _ => {
      noise([1, 3_000, 20_000, 50_001][rng.below(4)], seed: u64(rng.below(2)))
    }))
    2..=4 => @request(rng.choice(there.attached.keys()) else return)
    5..=11 => {
      first = if rng.below(2) == 0 { @any_post(edit rng) } else { none }
      @exported.push(@export(resend: rng.below(8) == 0, first: first))
    }
    12..=18 => _ = @take_in(rng.choice(there.exported.last_items(4)) else return)
    19 | 20 =>
      @exported.push(@now.state.export(Plan { room: Room { bytes: 1_000 }, requests_only: true }))
    else => {
      @now = copy @backup
      return
    }
  }

  var tx = saved_state.fake_tx("ann", Moment.epoch())
  saved_state.run_rules(before, @now.state, edit tx)
  expect tx.broken_rule is none
}

// Carries bundles by turns until there's nothing to send. Once each side has heard what the other
// has, which takes two rounds after a restore, no byte is carried that isn't missing. Every
// bundle of the ship's names the same post as `first`, if there is one.
fn finish(edit ship: Station, edit shore: Station, first: Number? = none) {
  for round in 0..200 {
    out = ship.export(first: first)
    expect shore.take_in(out) == 0 or round < 2
    back = shore.export()
    expect ship.take_in(back) == 0 or round < 2
    if round >= 2 and is_idle(out) and is_idle(back) { break }
  }

  ship.check_finished(shore)
  shore.check_finished(ship)
}

fn is_idle(bundle: Bundle) -> Bool {
  bundle.posts == [] and bundle.pieces == [] and bundle.requests == []
}

fn Station.check_finished(self, there: Station) {
  @check(there)
  expect @now.state.board.shown == there.now.state.board.shown
  expect @now.state.inbox.coming_bytes(@now.state.link.heard_of) == 0
  expect @now.state.outbox.rows.size() == 0
}

test "in any voyage, a download is exact or refused, and each wanted file arrives" (seed: u64) {
  set_time_limit(120s)
  var rng = random.new(seed), ship = new_station(:ship), shore = new_station(:shore)
  for _ in 0..1 + rng.below(8) {
    for _ in 0..5 {
      ship.step(shore, edit rng)
      shore.step(ship, edit rng)
    }

    ship.check(shore)
    shore.check(ship)
  }

  first = if rng.below(2) == 0 { ship.any_post(edit rng) } else { none }
  finish(edit ship, edit shore, first)
}

test "files still arrive when both sides have more requests than a bundle holds" {
  var ship = new_station(:ship), shore = new_station(:shore)
  for _ in 0..20 {
    ship.attach(List.filled(5, noise(1_000)))
    shore.attach(List.filled(5, noise(1_000)))
  }

  finish(edit ship, edit shore, first: each(none, some(20)))
}

test "a file still arrives when it has more gaps than a bundle can list" {
  var ship = new_station(:ship), shore = new_station(:shore)
  ship.attach([noise(400_000)])
  _ = shore.take_in(ship.export())
  shore.request(ship.attached.keys()[0])
  _ = ship.take_in(shore.export())
  while ship.now.state.outbox.due_bytes() > 0 {
    bundle = ship.now.state.export(Plan { room: Room { bytes: 1_000 } })
    if bundle.number % 2 == 0 { _ = shore.take_in(bundle) }
  }

  expect shore.export().requests[0].through < 400_000
  finish(edit ship, edit shore)
}
