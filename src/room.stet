// How much fits in a bundle. Its size is added up as it's filled, without encoding it each time.
import json
import ./board { Board }
import ./bundle { Bundle, Checkpoint, Piece, Request }
import ./file { FileId }
import ./post { Count, Number, Post }
import ./spans { Span }

// The most that a bundle may have, counting its bytes as it's carried. The defaults let the other
// side import it in one change.
pub data Room { posts: Int = 1_000, bytes: Int = 1_000_000 } where posts >= 0, bytes > 0

pub fn Room.check(self, bundle: Bundle) {
  if bundle.carried_size() > @bytes { panic("a bundle's size is counted as it's filled") }
}

// A bundle takes this many bytes with just the first post that's due, or with none if none is to
// go.
pub data TooSmall { needed: Int }

pub fn digits(count: Count) -> Int { "{count}".size }

// The size of all that doesn't depend on the bundle's posts. The digits of `sent` do.
pub fn fixed_size(bundle: Bundle) -> Int {
  Bundle { from, number, receipt, .. } = bundle
  Bundle { from, number, sent: 0, posts: [], receipt }.carried_size() - 1
}

// A checkpoint's JSON, apart from its count.
const checkpoint_bytes = json.encode(Checkpoint { count: 1, fingerprint: "0".repeat(16) }).size - 1

// Returns how much a bundle grows when the post is put after `earlier`, with its checkpoints.
pub fn added_size(earlier: [Post], post: Post) -> Int {
  number = post.id.number
  commas = if earlier.is_empty() { 0 } else { 2 }
  size = commas + json.encode(post).size + checkpoint_bytes + digits(number)
  follows_on = number == 1 or (earlier.last() is some(last) and last.id.number == number - 1)
  if follows_on { size } else { size + 1 + checkpoint_bytes + digits(number - 1) }
}

pub spec fn size_of(posts: [Post]) -> Int {
  last = posts.last() else return 0
  earlier = posts[..posts.size - 1]
  size_of(earlier) + added_size(earlier, last)
}

// The bundle's size with one more post, and no pieces or requests.
pub spec fn size_with(bundle: Bundle, next: Post) -> Int {
  fixed_size(bundle)
    + size_of(bundle.posts)
    + added_size(bundle.posts, next)
    + digits(max(bundle.sent, next.id.number))
}

// Whether no post is still due, or the next one wouldn't fit in the bundle.
pub spec fn Room.takes_no_more(self, bundle: Bundle, board: Board, due: [Int]) -> Bool {
  number = due.first() else return true
  if bundle.posts.size >= @posts { return true }
  next = board.posts.row((bundle.from.name, number))?.post else return false
  size_with(bundle, next) > @bytes
}

// Returns as much of the span as fits in a piece, and takes that piece's size from what's left.
// JSON has four characters for each three bytes.
pub fn fit_piece(edit left: Int, file: FileId, span: Span) -> Span? {
  smallest = json.encode(Piece { file, first: span.first, bytes: [0] }).size + ",".size
  if left < smallest { return none }
  size = min(span.size(), 3 + (left - smallest) / 4 * 3)
  left -= smallest + (size - 1) / 3 * 4
  Span { ..span, last: span.first + size - 1 }
}

// Returns a request for as many of the spans as fit in `room` bytes, and its size.
pub fn fit_request(room: Int, file: FileId, missing: [Span]) -> (Request, Int)? {
  var size = json.encode(Request { file, through: file.size, missing: [] }).size + ",".size
  if size > room { return none }
  for at, span in missing {
    added = json.encode(span).size + ",".size
    if size + added > room {
      last = try missing[..at].last()
      return (Request { file, through: last.last, missing: missing[..at] }, size)
    }

    size += added
  }

  (Request { file, through: file.size, missing }, size)
}
