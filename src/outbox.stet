// What's left to send of this side's files.
import server/store
import ./file { FileId, all_bytes }
import ./post { Post }
import ./room { fit_piece }
import ./spans { Span }

pub data Transfer { due: List<Span> = [] }

pub type Outbox { pub readonly rows: store.Table<FileId, Transfer> = store.Table() }

pub Outbox is store.Tables

pub fn Outbox.new() -> Outbox { Outbox {} }

pub fn Outbox.due_bytes(self) -> Int {
  @rows.all().values().sum(transfer => transfer.due.sum(span => span.size()))
}

// Makes the post's small files due.
pub fn Outbox.offer(edit self, post: Post) {
  for id in post.file_ids() {
    if id.travels_unasked() and not @rows.has(id) {
      @rows.insert(id, Transfer { due: [all_bytes(id.size)] })
    }
  }
}

// Chooses the pieces for what's left of a bundle's room.
pub fn Outbox.take_due(edit self, edit left: Int) -> List<(FileId, Span)> {
  var chosen = List<(FileId, Span)>()
  for (id, transfer) in @rows.all().to_list() {
    for due in transfer.due {
      span = fit_piece(edit left, id, due) else return chosen
      _ = @rows.update(id, row => { row.due = spans.without(row.due, span) })
      chosen.push((id, span))
    }
  }

  chosen
}
