// What's left to send of this side's files.
import server/store
import ./board { Board }
import ./bundle { Bundle, Receipt, Request }
import ./file { FileId, all_bytes }
import ./post { Count, Number, Post, Side }
import ./room { fit_piece }
import ./spans { Span }

// `bundle` is the first that these bytes went in.
pub data Sent { span: Span, bundle: Number }

// `unreadable` is what was due when the file was found to be damaged.
pub data Transfer {
  due: List<Span> = [],
  unconfirmed: List<Sent> = [],
  unreadable: List<Span> = [],
}

fn Transfer.due_bytes(self) -> Int { @due.sum(span => span.size()) }

// Whether that byte first went in a bundle with a higher number than this.
spec fn sent_after(pieces: [Sent], bundle: Int, n: Int) -> Bool {
  any sent in pieces {
    sent.bundle > bundle and sent.span.first <= n <= sent.span.last
  }
}

fn Transfer.send(edit self, span: Span, bundle: Number) {
  @due = spans.without(@due, span)
  var new: List<Span> = [span]
  for sent in @unconfirmed { new = spans.without(new, sent.span) }
  @unconfirmed.append(new.map(part => Sent { span: part, bundle }))
}

fn Transfer.resend(edit self) {
  claim every n: Int {
    spans.covers(@due, n)
      == (spans.covers(old @due, n)
        or spans.covers(old @unreadable, n)
        or sent_after(old @unconfirmed, 0, n))
  }

  @due = spans.merged(@due + @unreadable + @unconfirmed.map(sent => sent.span))
  @unreadable = []
}

// What the request lacks becomes due, unless it first went in a later bundle than any that had
// arrived. A post in such a bundle wouldn't be asked for either. What it doesn't lack is confirmed.
fn Transfer.after(self, request: Request, newest_imported: Count) -> Transfer {
  claim every n: Number {
    spans.covers(result.due, n)
      == if n <= request.through {
        spans.covers(request.missing, n) and not sent_after(@unconfirmed, newest_imported, n)
      } else {
        spans.covers(@due, n)
      }
  }

  covered = Span { first: 1, last: request.through }
  var lost = copy request.missing, unconfirmed = List<Sent>()
  for at, sent in @unconfirmed {
    invariant every n: Int {
      spans.covers(lost, n)
        == (spans.covers(request.missing, n)
          and not sent_after(@unconfirmed[..at], newest_imported, n))
    }

    if sent.bundle > newest_imported { lost = spans.without(lost, sent.span) }
    parts = spans.within(request.missing, sent.span) + spans.without([sent.span], covered)
    unconfirmed.append(parts.map(span => Sent { ..sent, span }))
  }

  Transfer {
    due: spans.merged(lost + spans.without(@due, covered)),
    unconfirmed,
    unreadable: spans.without(@unreadable, covered),
  }
}

// A file has a row until the other side shows its post and wants no more of it.
pub type Outbox { pub readonly rows: store.Table<FileId, Transfer> = store.Table() }

pub Outbox is store.Tables

pub fn Outbox.new() -> Outbox { Outbox {} }

pub fn Outbox.of(self, id: FileId) -> Transfer { @rows.get(id) else Transfer {} }

pub fn Outbox.due_bytes(self) -> Int { @rows.all().values().sum(transfer => transfer.due_bytes()) }

pub fn Outbox.due_bytes_of(self, ids: [FileId]) -> Int { ids.sum(id => @of(id).due_bytes()) }

// Makes the post's small files due, unless they're already accounted for.
pub fn Outbox.offer(edit self, post: Post) {
  for id in post.file_ids() {
    if id.travels_unasked() and not @rows.has(id) {
      @rows.insert(id, Transfer { due: [all_bytes(id.size)] })
    }
  }
}

fn Outbox.due_files(self) -> List<FileId> {
  var ids = List<FileId>()
  for row in @rows.all() {
    if not row.value().due.is_empty() { ids.push(row.key()) }
  }

  ids
}

spec fn Outbox.is_due(self, id: FileId, n: Int) -> Bool {
  @rows.row(id) is some(transfer) and spans.covers(transfer.due, n)
}

spec fn carries(pieces: [(FileId, Span)], id: FileId, n: Int) -> Bool {
  any piece in pieces { piece.0 == id and piece.1.first <= n <= piece.1.last }
}

// Whether the pieces were all due before, and what's due now is just the rest.
spec fn Outbox.gave_up(self, before: Outbox, pieces: [(FileId, Span)]) -> Bool {
  every id: FileId, n: Int {
    if carries(pieces, id, n) {
      before.is_due(id, n) and not @is_due(id, n)
    } else {
      @is_due(id, n) == before.is_due(id, n)
    }
  }
}

// Chooses the pieces for what's left of a bundle's room: those of `first` in its order, and then
// the others, smallest file first. By the time that a file comes up again, nothing of it is due.
// `damage.search` fills the room in the same way, so change them together. If it missed a damaged
// byte that this takes, exports would fail.
pub fn Outbox.take_pieces(
  edit self,
  first: [FileId],
  bundle: Number,
  edit left: Int,
) -> List<(FileId, Span)> {
  // Whatever is put first, no byte becomes due, and none stops being due without being taken.
  claim @gave_up(old self, result)

  // While any of a file in `first` is left, just it and those before it get pieces.
  claim every i in 0..first.size, n: Int {
    if @is_due(first[i], n) {
      every piece in result { first[..i + 1].has(piece.0) }
    }
  }

  var chosen = List<(FileId, Span)>()
  ids = first + @due_files()
  for at, id in ids {
    dues = @of(id).due
    for done, due in dues {
      invariant every i in 0..at, n: Int { not @is_due(ids[i], n) }
      invariant every n: Int {
        if @is_due(id, n) { spans.covers(dues[done..], n) }
      }

      span = fit_piece(edit left, id, due) else return chosen
      _ = @rows.update(id, row => row.send(span, bundle))
      chosen.push((id, span))
      if span != due { return chosen }  // It was cut to fill the bundle.
    }
  }

  chosen
}

// Makes nothing of a damaged file due, until it's asked for again or there's a resend.
pub fn Outbox.set_aside(edit self, id: FileId) {
  claim every other: FileId, n: Int {
    @is_due(other, n) == (other != id and (old self).is_due(other, n))
  }

  _ = @rows.update(id, row => { row.unreadable.append(replace(edit row.due, [])) })
}

pub fn Outbox.resend_unconfirmed(edit self) {
  for (id, transfer) in @rows.all().to_list() {
    if transfer.unconfirmed.is_empty() and transfer.unreadable.is_empty() { continue }
    _ = @rows.update(id, row => row.resend())
  }
}

// Acts on what the other side's newest bundle says about this side's files.
pub fn Outbox.take_requests(edit self, board: Board, here: Side, bundle: Bundle) {
  for request in bundle.requests {
    if board.has_file(here, request.file) { @answer(request, bundle.receipt) }
  }

  // That side can't ask for a file until it has the post or a piece.
  requested = Set.of(bundle.requests.map(request => request.file))
  for id in @rows.all().keys() {
    if requested.has(id) or not bundle.speaks_for(id) { continue }
    is_unknown = id.travels_unasked() and bundle.receipt.lacks(id.number)
    if is_unknown and not @of(id).unreadable.is_empty() { continue }  // It has to be asked for.
    missing: List<Span> = if is_unknown { [all_bytes(id.size)] } else { [] }
    @answer(Request { file: id, through: id.size, missing }, bundle.receipt)
  }
}

fn Outbox.answer(edit self, request: Request, receipt: Receipt) {
  transfer = @of(request.file).after(request, receipt.newest_imported)
  if transfer == Transfer {} and request.file.number <= receipt.shown {
    @rows.remove(request.file)
  } else if @rows.get(request.file) != transfer {
    @rows.put(request.file, transfer)
  }
}
