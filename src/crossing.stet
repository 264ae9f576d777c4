// Replies that passed each other on the way.
import ./board { Board }
import ./post { Count, Post, PostId }
import ./reading
import ./spans

// Returns whether `other` had reached the post's side when the post was written.
fn had_received(post: Post, other: PostId) -> Bool {
  other.side == post.id.side or other.number <= post.seen or spans.has(post.held, other.number)
}

spec fn passed_unseen(a: Post, b: Post) -> Bool {
  a.id.side != b.id.side and not b.came_after(a.id) and not a.came_after(b.id)
}

pub fn are_crossed(a: Post, b: Post) -> Bool {
  claim result == (a.subject is :reply_to(_) and b.subject is :reply_to(_) and passed_unseen(a, b))

  // A reply is never said to have crossed with the post that it answers.
  claim if a.subject == :reply_to(b.id) or b.subject == :reply_to(a.id) { not result }

  a.subject is :reply_to(_)
    and b.subject is :reply_to(_)
    and not had_received(a, b.id)
    and not had_received(b, a.id)
}

// Whether `id` is a reply in the thread that crossed with this reply.
pub spec fn is_crossing(board: Board, thread: PostId, post: Post, id: PostId) -> Bool {
  board.post_at(id) is some(other)
    and board.thread_of(id) == thread
    and post.subject is :reply_to(_)
    and other.subject is :reply_to(_)
    and passed_unseen(post, other)
}

// Returns the first replies in the thread that crossed with this post, up to `limit`.
pub fn crossed_with(board: Board, thread: PostId, post: Post, limit: Int) -> List<PostId> {
  claim if board.is_whole() {
    every i, id in result {
      is_crossing(board, thread, post, id) and every j in 0..i { result[j].number < id.number }
    }
  }

  // Only the limit leaves a crossing out, and then it's a later one.
  claim result.size <= max(limit, 0)
  claim if board.is_whole() and board.never_forgets(post.id.side.other()) {
    every id: PostId {
      if is_crossing(board, thread, post, id) {
        result.has(id)
          or (result.size >= limit and every listed in result { listed.number < id.number })
      }
    }
  }

  var found = List<PostId>(), passed: Count = post.seen
  while found.size < limit {
    invariant if board.is_whole() {
      every i, id in found {
        id.number <= passed
          and is_crossing(board, thread, post, id)
          and every j in 0..i { found[j].number < id.number }
      }
    }

    invariant if board.is_whole() {
      every id: PostId {
        if is_crossing(board, thread, post, id) and id.number <= passed { found.has(id) }
      }
    }

    next = reading.posts_after(board, thread, post.id.side.other(), passed, limit: 1)
    other = next.first() else break

    // Once that side has received this post, it has for all its later ones too.
    if had_received(other, post.id) { break }
    if are_crossed(post, other) { found.push(other.id) }

    // A long run of held posts is skipped in one step.
    held = post.held.first_where(span => span.first <= other.id.number <= span.last)
    passed = held?.last else other.id.number
  }

  found
}
