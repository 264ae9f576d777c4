// What has arrived of the other side's files, and which of them this side wants.
import random
import server/store
import ./bundle { Extent, Piece, Request }
import ./contents { Contents }
import ./file { FileId, all_bytes }
import ./post { Count, Post }
import ./room { fit_request }
import ./spans { Span }

// A small file is wanted once its post has arrived, and a larger one once a member requests it.
// When requests don't all fit in a bundle, those with the lowest `turn` go.
pub data Arrival { missing: List<Span>, is_wanted: Bool = false, turn: Count = 0 }

pub fn Arrival.missing_bytes(self) -> Int { @missing.sum(span => span.size()) }

pub type FileState = here | coming | on_request

pub fn Arrival.state(self) -> FileState {
  if @missing.is_empty() { :here } else if @is_wanted { :coming } else { :on_request }
}

// A file is unfinished if it's coming, or if it's a small one whose pieces came before its post.
pub data ArrivalIndexes { unfinished: store.Index<FileId>, by_turn: store.Index<Int> }

pub ArrivalIndexes is store.Indexes<FileId, Arrival> {
  fn add_keys(edit self, id: FileId, arrival: Arrival) {
    is_early = id.travels_unasked() and not arrival.is_wanted
    if is_early or arrival.state() is :coming {
      @unfinished.add(id)
      @by_turn.add(arrival.turn)
    }
  }
}

pub type Inbox {
  pub readonly rows: store.Table<FileId, Arrival, store.InMemory, ArrivalIndexes> = store.Table(),
  pub readonly turns_taken: Count = 0,
}

pub Inbox is store.Tables

pub fn Inbox.new() -> Inbox { Inbox {} }

pub fn Inbox.of(self, id: FileId) -> Arrival {
  @rows.get(id) else Arrival { missing: [all_bytes(id.size)], turn: @turns_taken }
}

// The label of the file's contents.
pub fn label(id: FileId) -> Text { "{id.number} {id.position} {id.size} {id.sha256}" }

// Returns what's still to come for the other side's first `shown` posts.
pub fn Inbox.coming_bytes(self, shown: Count) -> Int {
  @rows.all_by(it => it.unfinished).to_list().sum(((id, arrival)) => {
    if id.number <= shown and arrival.is_wanted { arrival.missing_bytes() } else { 0 }
  })
}

// Returns the requests that fit in what's left of a bundle's room, and whether that's all of them.
// If it isn't, they take turns. The smallest file's always goes, and has up to half of the room.
pub fn Inbox.requests(self, shown: Count, edit left: Int) -> (List<Request>, Extent) {
  whole = left
  (by_size, extent) = fit_requests(@rows.all_by(it => it.unfinished), shown, edit left)
  if extent is :full or by_size.is_empty() { return (by_size, extent) }

  smallest = by_size[0].file
  missing = @of(smallest).missing
  var unused = whole / 2
  if fit_request(edit unused, smallest, missing) is none { return (by_size, :part) }
  reserved = whole / 2 - unused

  left = whole - reserved
  (others, _) = fit_requests(@rows.all_by(it => it.by_turn), shown, edit left, except: smallest)
  left += reserved
  own = fit_request(edit left, smallest, missing) else panic("it has room reserved")

  // The other side takes a file as unwanted if it's left out, and is smaller than the list's last
  // (`Bundle.speaks_for`). So that's the largest before which none is left out.
  asked = Set.of(others.filter(other => other.is_whole()).map(other => other.file))
  last = by_size[by_size[1..].find_where(next => not asked.has(next.file)) else (by_size.size - 1)]
  ((others + [own]).sorted_by(request => request.file == last.file), :part)
}

// A file that's ahead of its post has a request even if it's whole, or it would be sent again with
// that post.
fn fit_requests<I: store.SavedKey>(
  take rows: store.Iter<FileId, Arrival, store.InMemory, store.ByIndex<I>>,
  shown: Count,
  edit left: Int,
  except: FileId? = none,
) -> (List<Request>, Extent) {
  var requests = List<Request>()
  for row in take rows {
    (id, arrival) = (row.key(), row.value())
    if id == except { continue }
    if id.number <= shown and not arrival.is_wanted { continue }  // Another post took its number.
    request = fit_request(edit left, id, arrival.missing) else return (requests, :part)
    requests.push(request)
    if not request.is_whole() { return (requests, :part) }
  }

  (requests, :full)
}

// Sends the requests that have had their turn to the back of the line. Some go one turn further
// than others, or a file could keep landing in bundles that are lost at regular intervals.
pub fn Inbox.end_turn(edit self, requests: [Request]) {
  @turns_taken += 1
  var rng = random.new(u64(@turns_taken))
  for at, request in requests {
    if at > 0 and not request.is_whole() { continue }  // The others cut it short.
    turn = @turns_taken + rng.below(2)
    _ = @rows.update(request.file, arrival => { arrival.turn = turn })
  }
}

pub fn Inbox.want(edit self, id: FileId) {
  arrival = @of(id)
  if not arrival.is_wanted { @rows.put(id, Arrival { ..arrival, is_wanted: true }) }
}

pub fn Inbox.want_small_files(edit self, post: Post) {
  for id in post.file_ids() {
    if id.travels_unasked() { @want(id) }
  }
}

// Keeps those of the piece's bytes that were missing, whether or not its post has arrived.
pub fn Inbox.add(edit self, piece: Piece, edit contents: Contents) {
  claim every id: FileId, n: Int {
    is_in_piece = id == piece.file and piece.first <= n < piece.first + piece.bytes.size
    spans.covers(@of(id).missing, n)
      == (spans.covers((old self).of(id).missing, n) and not is_in_piece)
  }

  arrival = @of(piece.file)
  new = spans.within(arrival.missing, piece.span())
  if new.is_empty() { return }
  for span in new {
    bytes = piece.bytes[span.first - piece.first..span.last + 1 - piece.first]
    contents.add(label(piece.file), span.first, bytes)
  }

  @rows.put(piece.file, Arrival {
    ..arrival,
    missing: spans.without(arrival.missing, piece.span()),
  })
}
