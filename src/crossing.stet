// Replies whose authors couldn't see each other's. They're crossed if they passed each other on the
// way, and unseen if one of them had arrived, but was being held back.
import ./board { Board }
import ./post { Count, Number, Post, PostId }
import ./reading
import ./spans

// Returns whether `other` had reached the post's side when the post was written.
fn had_received(post: Post, other: PostId) -> Bool {
  other.side == post.id.side or other.number <= post.seen or spans.has(post.held, other.number)
}

spec fn passed_on_the_way(a: Post, b: Post) -> Bool {
  a.id.side != b.id.side and not b.came_after(a.id) and not a.came_after(b.id)
}

pub fn are_crossed(a: Post, b: Post) -> Bool {
  claim result
    == (a.subject is :reply_to(_) and b.subject is :reply_to(_) and passed_on_the_way(a, b))

  // A reply is never said to have crossed with the post that it answers.
  claim if a.subject == :reply_to(b.id) or b.subject == :reply_to(a.id) { not result }

  a.subject is :reply_to(_)
    and b.subject is :reply_to(_)
    and not had_received(a, b.id)
    and not had_received(b, a.id)
}

// Whether `id` is a reply in the thread that crossed with this reply.
pub spec fn is_crossing(board: Board, thread: PostId, post: Post, id: PostId) -> Bool {
  board.post_at(id) is some(other)
    and board.thread_of(id) == thread
    and post.subject is :reply_to(_)
    and other.subject is :reply_to(_)
    and passed_on_the_way(post, other)
}

// Returns the first replies in the thread that crossed with this post, up to `limit`.
pub fn crossed_with(board: Board, thread: PostId, post: Post, limit: Int) -> List<PostId> {
  claim if board.is_whole() {
    every i, id in result {
      is_crossing(board, thread, post, id) and every j in 0..i { result[j].number < id.number }
    }
  }

  // Only the limit leaves a crossing out, and then it's a later one.
  claim result.size <= max(limit, 0)
  claim if board.is_whole() and board.never_forgets(post.id.side.other()) {
    every id: PostId {
      if is_crossing(board, thread, post, id) {
        result.has(id)
          or (result.size >= limit and every listed in result { listed.number < id.number })
      }
    }
  }

  var found = List<PostId>(), passed: Count = post.seen
  while found.size < limit {
    invariant if board.is_whole() {
      every i, id in found {
        id.number <= passed
          and is_crossing(board, thread, post, id)
          and every j in 0..i { found[j].number < id.number }
      }
    }

    invariant if board.is_whole() {
      every id: PostId {
        if is_crossing(board, thread, post, id) and id.number <= passed { found.has(id) }
      }
    }

    next = reading.posts_after(board, thread, post.id.side.other(), passed, limit: 1)
    other = next.first() else break

    // Once that side has received this post, it has for all its later ones too.
    if had_received(other, post.id) { break }
    if are_crossed(post, other) { found.push(other.id) }

    // A long run of held posts is skipped in one step.
    held = post.held.first_where(span => span.first <= other.id.number <= span.last)
    passed = held?.last else other.id.number
  }

  found
}

// Whether `id` is a reply in the thread, and neither its author nor this reply's could see the
// other's.
pub spec fn is_missed(board: Board, thread: PostId, post: Post, id: PostId) -> Bool {
  board.post_at(id) is some(other)
    and id != post.id
    and board.thread_of(id) == thread
    and post.subject is :reply_to(_)
    and other.subject is :reply_to(_)
    and not post.follows(id)
    and not other.follows(post.id)
}

pub spec fn is_unseen(board: Board, thread: PostId, post: Post, id: PostId) -> Bool {
  is_missed(board, thread, post, id) and not is_crossing(board, thread, post, id)
}

pub proof fn a_pair_is_marked_both_ways(board: Board, thread: PostId, a: Post, b: Post) {
  require board.post_at(a.id) == a, board.thread_of(a.id) == thread
  require board.post_at(b.id) == b, board.thread_of(b.id) == thread
  claim is_crossing(board, thread, a, b.id) == is_crossing(board, thread, b, a.id)
  claim is_unseen(board, thread, a, b.id) == is_unseen(board, thread, b, a.id)
}

// Returns the first replies in the thread that this post missed without crossing, up to `limit`.
pub fn unseen_with(board: Board, thread: PostId, post: Post, limit: Int) -> List<PostId> {
  claim if board.is_whole() {
    every i, id in result {
      is_unseen(board, thread, post, id) and every j in 0..i { result[j].number < id.number }
    }
  }

  // Only the limit leaves one out, and then it's a later one.
  claim result.size <= max(limit, 0)
  claim if board.is_whole() and board.is_ordered() and board.never_forgets(post.id.side.other()) {
    every id: PostId {
      if is_unseen(board, thread, post, id) {
        result.has(id)
          or (result.size >= limit and every listed in result { listed.number < id.number })
      }
    }
  }

  var found = List<PostId>(), passed: Count = post.seen
  if post.subject is :title(_) { return found }
  while found.size < limit {
    invariant if board.is_whole() { passed >= post.seen }
    invariant if board.is_whole() {
      every i, id in found {
        id.number <= passed
          and is_unseen(board, thread, post, id)
          and every j in 0..i { found[j].number < id.number }
      }
    }

    invariant if board.is_whole() and board.never_forgets(post.id.side.other()) {
      every id: PostId {
        if is_unseen(board, thread, post, id) and id.number <= passed { found.has(id) }
      }
    }

    next = reading.posts_after(board, thread, post.id.side.other(), passed, limit: 1)
    other = next.first() else break

    // Once that side has shown this post, it has for all its later ones too.
    if other.seen >= post.id.number { break }
    if are_crossed(post, other) {
      passed = end_of_crossings(board, post, other.id.number)
    } else {
      if other.subject is :reply_to(_) { found.push(other.id) }
      passed = other.id.number
    }
  }

  found
}

spec fn passed_number(board: Board, post: Post, number: Number) -> Bool {
  board.post_at(PostId { side: post.id.side.other(), number }) is some(other)
    and passed_on_the_way(post, other)
}

// Returns the end of the run of the other side's posts, from `first` on, that passed this one on
// the way. After a long silence that's too many to visit for each post on a page, so it's found by
// a binary search.
fn end_of_crossings(board: Board, post: Post, first: Number) -> Number {
  claim result >= first
  claim if board.is_whole()
      and board.never_forgets(post.id.side.other())
      and passed_number(board, post, first) {
    every id: PostId {
      if id.side != post.id.side and first <= id.number <= result {
        board.post_at(id) is some(other) and passed_on_the_way(post, other)
      }
    }
  }

  there = post.id.side.other()
  var low = first, high = spans.end_of_gap(post.held, first, board.shown.of(there))
  while low < high {
    // The run reaches at least `low`. Its side never forgets, so the posts before that passed too.
    invariant if board.is_whole() and passed_number(board, post, first) {
      passed_number(board, post, low)
    }

    middle = high - (high - low) / 2
    other = board.entry(PostId { side: there, number: middle }).post
    if had_received(other, post.id) { high = middle - 1 } else { low = middle }
  }

  low
}
