// This side's half of the exchange: what it has sent, and what it's holding back.
import json
import server/store
import ./board { Board }
import ./bundle { Bundle }
import ./post { Count, Post, PostId, Side }

pub type Link {
  // The other side's posts that have arrived before their predecessors, by number.
  pub readonly held: store.Table<Int, Post> = store.Table(),
  pub readonly sent: Count = 0,  // how many of this side's posts have been exported
}

pub Link is store.Tables

pub fn Link.new() -> Link { Link {} }

// ## Exporting

// A bundle is closed once its posts reach either of these, so that the other side can import it in
// one change.
pub data Room { posts: Int = 1_000, bytes: Int = 1_000_000 } where posts > 0, bytes > 0

// Returns how many posts are waiting for a bundle.
pub fn Link.due_count(self, board: Board, here: Side) -> Int { board.shown.of(here) - @sent }

pub fn Link.make_bundle(edit self, board: Board, here: Side, room: Room = Room {}) -> Bundle {
  var posts = List<Post>(), bytes = 0
  while posts.size < room.posts and bytes < room.bytes and @sent < board.shown.of(here) {
    @sent += 1
    post = board.entry(PostId { side: here, number: @sent }).post
    bytes += json.encode(post).size
    posts.push(post)
  }

  Bundle { from: here, posts }
}

// ## Importing

pub type Refusal = own_bundle

// Puts the bundle's new posts in the hold, for `release` to show, and returns how many there were.
pub fn Link.receive(edit self, board: Board, here: Side, bundle: Bundle) -> Int {
  if bundle.from == here { fail Refusal.own_bundle }

  var new_count = 0
  for post in bundle.posts {
    if board.has(post.id) or @held.has(post.id.number) { continue }
    @held.insert(post.id.number, post)
    new_count += 1
  }

  new_count
}

// Returns the held post that can be shown now, if there is one.
pub fn Link.next_ready(self, board: Board, here: Side) -> Post? {
  post = try @held.get(board.shown.of(here.other()) + 1)
  if board.is_ready_for(post) { post } else { none }
}

// Moves up to `limit` posts from the hold to the board, and returns how many it moved.
pub fn Link.release(edit self, edit board: Board, here: Side, limit: Int) -> Int {
  var moved = 0
  while moved < limit {
    post = @next_ready(board, here) else break
    @held.remove(post.id.number)
    board.show(post)
    moved += 1
  }

  moved
}
