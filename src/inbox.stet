// What has arrived of the other side's files, and which of them this side wants.
import server/store
import ./bundle { Extent, Piece, Request }
import ./contents { Contents }
import ./file { FileId, all_bytes }
import ./post { Count, Post }
import ./room { fit_request }
import ./spans { Span }

// A small file is wanted once its post has arrived, and a larger one once a member requests it.
pub data Arrival { missing: List<Span>, is_wanted: Bool = false }

pub fn Arrival.missing_bytes(self) -> Int { @missing.sum(span => span.size()) }

pub type FileState = here | coming | on_request

pub fn Arrival.state(self) -> FileState {
  if @missing.is_empty() { :here } else if @is_wanted { :coming } else { :on_request }
}

// A file is unfinished if it's coming, or if it's a small one whose pieces came before its post.
pub data ArrivalIndexes { unfinished: store.Index<FileId> }

pub ArrivalIndexes is store.Indexes<FileId, Arrival> {
  fn add_keys(edit self, id: FileId, arrival: Arrival) {
    is_early = id.travels_unasked() and not arrival.is_wanted
    if is_early or arrival.state() is :coming { @unfinished.add(id) }
  }
}

pub type Inbox {
  pub readonly rows: store.Table<FileId, Arrival, store.InMemory, ArrivalIndexes> = store.Table(),
}

pub Inbox is store.Tables

pub fn Inbox.new() -> Inbox { Inbox {} }

pub fn Inbox.of(self, id: FileId) -> Arrival {
  @rows.get(id) else Arrival { missing: [all_bytes(id.size)] }
}

// The label of the file's contents.
pub fn label(id: FileId) -> Text { "{id.number} {id.position} {id.size} {id.sha256}" }

// Returns what's still to come for the other side's first `shown` posts.
pub fn Inbox.coming_bytes(self, shown: Count) -> Int {
  @rows.all_by(it => it.unfinished).to_list().sum(((id, arrival)) => {
    if id.number <= shown and arrival.is_wanted { arrival.missing_bytes() } else { 0 }
  })
}

// Returns the requests that fit in what's left of a bundle's room, and whether that's all of them.
// A file that's ahead of its post has one even if it's whole, or it would be sent again with it.
pub fn Inbox.requests(self, shown: Count, edit left: Int) -> (List<Request>, Extent) {
  var requests = List<Request>()
  for row in @rows.all_by(it => it.unfinished) {
    (id, arrival) = (row.key(), row.value())
    if id.number <= shown and not arrival.is_wanted { continue }  // Another post took its number.
    request = fit_request(edit left, id, arrival.missing) else return (requests, :part)
    requests.push(request)
    if request.through < id.size { return (requests, :part) }
  }

  (requests, :full)
}

pub fn Inbox.want(edit self, id: FileId) {
  arrival = @of(id)
  if not arrival.is_wanted { @rows.put(id, Arrival { ..arrival, is_wanted: true }) }
}

pub fn Inbox.want_small_files(edit self, post: Post) {
  for id in post.file_ids() {
    if id.travels_unasked() { @want(id) }
  }
}

// Keeps those of the piece's bytes that were missing, whether or not its post has arrived.
pub fn Inbox.add(edit self, piece: Piece, edit contents: Contents) {
  claim every id: FileId, n: Int {
    is_in_piece = id == piece.file and piece.first <= n < piece.first + piece.bytes.size
    spans.covers(@of(id).missing, n)
      == (spans.covers((old self).of(id).missing, n) and not is_in_piece)
  }

  arrival = @of(piece.file)
  new = spans.within(arrival.missing, piece.span())
  if new.is_empty() { return }
  for span in new {
    bytes = piece.bytes[span.first - piece.first..span.last + 1 - piece.first]
    contents.add(label(piece.file), span.first, bytes)
  }

  @rows.put(piece.file, Arrival {
    ..arrival,
    missing: spans.without(arrival.missing, piece.span()),
  })
}
