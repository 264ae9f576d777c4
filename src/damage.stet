// Finds the damaged files among those that an export would read.
import error
import server/store
import ./export_options { ExportQuery }
import ./file { FileId }
import ./room { fit_piece }
import ./spans { Span }
import ./state { database }

// Returns those that it meets, apart from the ones already `known`.
pub fn find_damaged(query: ExportQuery, known: [FileId]) -> List<FileId> {
  line = store.read_state(database.state(), state => state.bytes_in_line(query.plan(state, known)))
  search(line, query.max_bytes, fails_to_read)
}

// Goes along the line until enough has been readable to fill a bundle. It has to try every byte
// that `Outbox.take_pieces` would take, so it fills the room in the same way, and counts all of the
// bundle as room for pieces.
fn search(
  line: [(FileId, Span)],
  max_bytes: Int,
  is_damaged: fn(FileId, Span) -> Bool fails error.Error,
) -> List<FileId> {
  var found = List<FileId>(), left = max_bytes
  for (file, due) in line {
    if found.last() == file { continue }
    var left_after = left
    span = fit_piece(edit left_after, file, due) else break
    if is_damaged(file, span) { found.push(file) } else { left = left_after }
  }

  found
}

fn fails_to_read(file: FileId, span: Span) -> Bool {
  _ = store.read_state(
    database.state(),
    state => state.try_reading(file, span),
  ) catch error.Error { cause: :damaged, .. } {
    return true
  }

  false
}
