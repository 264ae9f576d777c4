// The bytes of the files on this side. They're the only rows that aren't kept in memory.
import server/store
import ./post { Number }
import ./spans { Span }

const chunk_bytes = 65_536

// A chunk goes by its file's label and the number of its last byte. A file's chunks don't overlap.
pub type Contents {
  pub readonly chunks: store.Table<(Text, Int), List<u8>, store.OnDisk> = store.Table(),
}

pub Contents is store.Tables

pub fn Contents.new() -> Contents { Contents {} }

// None of these bytes may be here yet.
pub fn Contents.add(edit self, label: Str, first: Number, bytes: [u8]) {
  var last = first - 1
  for chunk in bytes.chunks(chunk_bytes) {
    last += chunk.size
    @chunks.insert((label, last), chunk)
  }
}

// All of these bytes have to be here.
pub fn Contents.read(self, label: Str, span: Span) -> List<u8> {
  var bytes = List<u8>()
  for row in @chunks.all().under(label).from((label, span.first)) {
    (last, chunk) = (row.key().1, row.value())
    first = last - chunk.size + 1
    bytes.extend(chunk[span.first + bytes.size - first..min(span.last, last) + 1 - first])
    if last >= span.last { return bytes }
  }

  panic("only bytes that are here are read")
}

pub fn Contents.remove(edit self, label: Str) {
  for key in @chunks.all().under(label).keys() { @chunks.remove(key) }
}
