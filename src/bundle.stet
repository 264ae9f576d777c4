// What an operator carries from one side to the other.
import json { Json }
import ./file { FileId }
import ./post { Count, Number, Post, Side }
import ./spans { Span }

// What the sender has of the receiver's posts. It knows of the first `heard_of`, shows the first
// `shown`, and asks for those in between that it isn't holding. `fingerprint` is that of the
// ones that it shows, and `newest_imported` is the number of the receiver's latest bundle to
// arrive.
pub data Receipt {
  shown: Count,
  heard_of: Count,
  wanted: List<Span>,
  fingerprint: Text,
  newest_imported: Count,
} where shown <= heard_of, wanted.all(span => shown < span.first and span.last <= heard_of)

pub fn Receipt.lacks(self, number: Number) -> Bool {
  number > @heard_of or spans.has(@wanted, number)
}

// The fingerprint of the sender's first `count` posts.
pub data Checkpoint { count: Number, fingerprint: Text }

pub Checkpoint is Json

// Some of the bytes of one of the sender's files, from number `first` on.
pub data Piece { file: FileId, first: Number, bytes: List<u8> }
  where 1 <= bytes.size <= file.size - first + 1

pub Piece is Json

pub fn Piece.span(self) -> Span { Span { first: @first, last: @first + @bytes.size - 1 } }

// What the sender lacks of one of the receiver's files. It covers the bytes up to `through`, which
// is all of them unless the bundle had no room.
pub data Request { file: FileId, through: Number, missing: List<Span> }
  where through <= file.size, missing.all(span => span.last <= through)

pub Request is Json

pub fn Request.is_whole(self) -> Bool { @through == @file.size }

// Whether a list has all that it should. Unlike true and false, these take the same room.
pub type Extent = full | part

// `sent` is how many posts the sender has exported so far, in this bundle or earlier ones. So even
// an empty bundle tells the receiver about a lost one. There's a checkpoint before and after each
// post, unless the sender's release is too old to have them.
pub data Bundle {
  from: Side,
  number: Number,
  sent: Count,
  posts: List<Post>,
  receipt: Receipt,
  checkpoints: List<Checkpoint> = [],
  pieces: List<Piece> = [],
  requests: List<Request> = [],
  request_list: Extent = :part,
}
  where posts.all(
    post => post.id.side == from and post.id.number <= sent and post.seen <= receipt.shown
  )

pub Bundle is Json

// What `seal` puts around a bundle's JSON: the format, the signature, and the names of the three.
const envelope_bytes = 101

pub fn Bundle.carried_size(self) -> Int { envelope_bytes + json.encode(self).size }

// Whether the bundle would have a request for this file, if its sender had one to make. Earlier
// releases go by this too. The order of the requests before the last doesn't matter.
pub fn Bundle.speaks_for(self, file: FileId) -> Bool {
  @request_list is :full or (@requests.last() is some(last) and file < last.file)
}

pub spec fn Bundle.has_one_post_per_number(self) -> Bool {
  every a in @posts, b in @posts {
    if a.id.number == b.id.number { a == b }
  }
}

pub fn Bundle.is_consistent(self) -> Bool {
  claim result == @has_one_post_per_number()

  var positions = Map<Int, Int>()
  for at, post in @posts {
    invariant every number, i in positions { 0 <= i < at and @posts[i].id.number == number }
    invariant every i in 0..at {
      positions.get(@posts[i].id.number) is some(j) and @posts[j] == @posts[i]
    }

    if positions.get(post.id.number) is some(earlier) and @posts[earlier] != post { return false }
    positions[post.id.number] = at
  }

  true
}

pub proof fn a_bundle_reads_back(bundle: Bundle) {
  claim json.try_decode<Bundle>(json.encode(bundle)) == bundle
}
