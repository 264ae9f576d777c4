// What has arrived of the other side's files, and which of them this side wants.
import random
import server/store
import ./bundle { Extent, Piece, Request }
import ./contents { Contents }
import ./file { FileId, all_bytes }
import ./post { Count, Post }
import ./room { fit_request }
import ./spans { Span }

// A small file is wanted once its post has arrived, and a larger one once a member requests it.
// When requests don't all fit in a bundle, those with the lowest `turn` go.
pub data Arrival { missing: List<Span>, is_wanted: Bool = false, turn: Count = 0 }

pub fn Arrival.missing_bytes(self) -> Int { @missing.sum(span => span.size()) }

pub type FileState = here | coming | on_request

pub fn Arrival.state(self) -> FileState {
  if @missing.is_empty() { :here } else if @is_wanted { :coming } else { :on_request }
}

// A file is unfinished if it's coming, or if it's a small one whose pieces came before its post.
pub data ArrivalIndexes {
  unfinished_by_size: store.Index<FileId>,  // A FileId sorts by its size first.
  unfinished_by_turn: store.Index<Int>,
}

pub ArrivalIndexes is store.Indexes<FileId, Arrival> {
  fn add_keys(edit self, id: FileId, arrival: Arrival) {
    is_early = id.travels_unasked() and not arrival.is_wanted
    if is_early or arrival.state() is :coming {
      @unfinished_by_size.add(id)
      @unfinished_by_turn.add(arrival.turn)
    }
  }
}

pub type Inbox {
  pub readonly rows: store.Table<FileId, Arrival, store.InMemory, ArrivalIndexes> = store.Table(),
  pub readonly turns_taken: Count = 0,
}

pub Inbox is store.Tables

pub fn Inbox.new() -> Inbox { Inbox {} }

pub fn Inbox.of(self, id: FileId) -> Arrival {
  @rows.get(id) else Arrival { missing: [all_bytes(id.size)], turn: @turns_taken }
}

// The label of the file's contents.
pub fn label(id: FileId) -> Text { "{id.number} {id.position} {id.size} {id.sha256}" }

// Returns what's still to come for the other side's first `shown` posts.
pub fn Inbox.coming_bytes(self, shown: Count) -> Int {
  @rows.all_by(it => it.unfinished_by_size).to_list().sum(((id, arrival)) => {
    if id.number <= shown and arrival.is_wanted { arrival.missing_bytes() } else { 0 }
  })
}

// A bundle's requests, whether they're all that this side has, and how many bytes they take.
pub data RequestList { requests: List<Request>, extent: Extent, size: Int }

// Returns the requests for `room` bytes of a bundle. They go smallest file first if they all fit,
// or if there's too little room to share. Otherwise they take turns.
pub fn Inbox.requests(self, shown: Count, room: Int) -> RequestList {
  by_size = fit_requests(@rows.all_by(it => it.unfinished_by_size), shown, room)
  if by_size.extent is :full { return by_size }
  @requests_by_turn(by_size.requests, shown, room) else by_size
}

// The smallest file's request goes whatever its turn. The other side takes a file as unwanted if
// it's left out and is smaller than the list's last (`Bundle.speaks_for`), so any list without that
// request would withdraw it. Returns none if it can't fit in half of the room.
fn Inbox.requests_by_turn(self, by_size: [Request], shown: Count, room: Int) -> RequestList? {
  smallest = (try by_size.first()).file
  missing = @of(smallest).missing

  // At most half is kept for it, or its gaps could crowd out the others. It's fitted again after
  // them, to get whatever they leave too.
  (_, reserved) = try fit_request(room / 2, smallest, missing)
  others = fit_requests(
    @rows.all_by(it => it.unfinished_by_turn),
    shown,
    room - reserved,
    except: smallest,
  )
  (request, size) =
    fit_request(room - others.size, smallest, missing) else panic("it has room reserved")

  last = file_to_list_last(by_size, others.requests)
  RequestList {
    requests: (others.requests + [request]).sorted_by(it => it.file == last),
    extent: :part,
    size: others.size + size,
  }
}

// Returns the largest file that can end a list of the smallest's request and these others without
// withdrawing any. The larger it is, the more of the files that have arrived the list confirms.
fn file_to_list_last(by_size: [Request], others: [Request]) -> FileId {
  asked = Set.of(others.filter(other => other.is_whole()).map(other => other.file))
  var last = 0
  while by_size.get(last + 1) is some(next) and asked.has(next.file) { last += 1 }
  by_size[last].file
}

// Takes the rows in order until the room is full. A file that's ahead of its post has a request
// even if it's whole, or it would be sent again with that post.
fn fit_requests<I: store.SavedKey>(
  take rows: store.Iter<FileId, Arrival, store.InMemory, store.ByIndex<I>>,
  shown: Count,
  room: Int,
  except: FileId? = none,
) -> RequestList {
  var list = RequestList { requests: [], extent: :part, size: 0 }
  for row in take rows {
    (id, arrival) = (row.key(), row.value())
    if id == except { continue }
    if id.number <= shown and not arrival.is_wanted { continue }  // Another post took its number.
    (request, size) = fit_request(room - list.size, id, arrival.missing) else return list
    list.requests.push(request)
    list.size += size
    if not request.is_whole() { return list }
  }

  list.extent = :full
  list
}

// Sends the requests that have had their turn to the back of the line. Some go one turn further
// than others, or a file could keep landing in bundles that are lost at regular intervals.
pub fn Inbox.end_turn(edit self, requests: [Request]) {
  @turns_taken += 1
  var rng = random.new(u64(@turns_taken))
  for at, request in requests {
    if at > 0 and not request.is_whole() { continue }  // The others cut it short.
    turn = @turns_taken + rng.below(2)
    _ = @rows.update(request.file, arrival => { arrival.turn = turn })
  }
}

pub fn Inbox.want(edit self, id: FileId) {
  arrival = @of(id)
  if not arrival.is_wanted { @rows.put(id, Arrival { ..arrival, is_wanted: true }) }
}

pub fn Inbox.want_small_files(edit self, post: Post) {
  for id in post.file_ids() {
    if id.travels_unasked() { @want(id) }
  }
}

// Keeps those of the piece's bytes that were missing, whether or not its post has arrived.
pub fn Inbox.add(edit self, piece: Piece, edit contents: Contents) {
  claim every id: FileId, n: Int {
    is_in_piece = id == piece.file and piece.first <= n < piece.first + piece.bytes.size
    spans.covers(@of(id).missing, n)
      == (spans.covers((old self).of(id).missing, n) and not is_in_piece)
  }

  arrival = @of(piece.file)
  new = spans.within(arrival.missing, piece.span())
  if new.is_empty() { return }
  for span in new {
    bytes = piece.bytes[span.first - piece.first..span.last + 1 - piece.first]
    contents.add(label(piece.file), span.first, bytes)
  }

  @rows.put(piece.file, Arrival {
    ..arrival,
    missing: spans.without(arrival.missing, piece.span()),
  })
}
