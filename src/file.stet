// What both sides know of a file, without its bytes.
import codec
import json { Json }
import sha256
import ./post { Number }
import ./spans { Span }

pub const max_size = 5_000_000

pub type FileSize = Int where 1 <= it <= max_size

pub type FileName = Text
  where 1 <= it.char_count() <= 100 and not (it.has('/') or it.has('\\') or it.has_controls()),
    "must have 1 to 100 characters, and no slash, backslash or control character"

pub data File { name: FileName, size: FileSize, sha256: Text }

pub File is Json

pub const max_per_post = 5

// A file's place among its post's files.
pub type Position = Int where 1 <= it <= max_per_post

// One of a side's files, by its post's number. Files are sent in the order of these fields, unless
// the operator puts some first. A side that loses data may reuse a number, so it's the hash that
// keeps two files' pieces apart.
pub data FileId { size: FileSize, number: Number, position: Position, sha256: Text }

pub FileId is Ordered, Json

pub fn File.id(self, number: Number, position: Position) -> FileId {
  FileId { size: @size, number, position, sha256: @sha256 }
}

pub fn FileId.travels_unasked(self) -> Bool { @size <= 50_000 }

pub fn hash_of(bytes: [u8]) -> Text { codec.hex(sha256.sha256(bytes)) }

// A file's bytes are numbered from 1, as posts are.
pub fn all_bytes(size: FileSize) -> Span { Span { first: 1, last: size } }
