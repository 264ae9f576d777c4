// Replies that passed each other on the way.
import ./board { Board }
import ./post { Count, Post, PostId }
import ./reading
import ./spans

// Returns whether `other` had reached the post's side when the post was written.
fn had_received(post: Post, other: PostId) -> Bool {
  other.side == post.id.side or other.number <= post.seen or spans.has(post.held, other.number)
}

spec fn arrived_before(id: PostId, post: Post) -> Bool {
  post.follows(id) or spans.covers(post.held, id.number)
}

spec fn passed_unseen(a: Post, b: Post) -> Bool {
  a.id.side != b.id.side and not arrived_before(a.id, b) and not arrived_before(b.id, a)
}

pub fn are_crossed(a: Post, b: Post) -> Bool {
  claim result == (a.subject is :reply_to(_) and b.subject is :reply_to(_) and passed_unseen(a, b))

  // A reply is never said to have crossed with the post that it answers.
  claim if a.subject == :reply_to(b.id) or b.subject == :reply_to(a.id) { not result }

  a.subject is :reply_to(_)
    and b.subject is :reply_to(_)
    and not had_received(a, b.id)
    and not had_received(b, a.id)
}

// Returns the first replies in the thread that crossed with this post, up to `limit`.
pub fn crossed_with(board: Board, thread: PostId, post: Post, limit: Int) -> List<PostId> {
  claim if board.is_whole() {
    every id in result {
      board.post_at(id) is some(other) and passed_unseen(post, other)
    }
  }

  var found = List<PostId>(), passed: Count = post.seen
  while found.size < limit {
    next = reading.posts_after(board, thread, post.id.side.other(), passed, limit: 1)
    other = next.first() else break

    // Once that side has received this post, it has for all its later ones too.
    if had_received(other, post.id) { break }
    if are_crossed(post, other) { found.push(other.id) }

    // A long run of held posts is skipped in one step.
    held = post.held.first_where(span => span.first <= other.id.number <= span.last)
    passed = held?.last else other.id.number
  }

  found
}
