// Proofs that compare two boards. Nothing here is built into the program.
import ./board { Board }
import ./crossing { is_crossing, is_unseen }
import ./post { Count, Post, PostId, Side }

// Whether readers of the two boards get the same posts in the same threads, and the threads have
// the same titles and places in the list. A post's own place is worked out from the post alone.
pub spec fn look_alike(a: Board, b: Board) -> Bool {
  every id: PostId {
    a.post_at(id) == b.post_at(id)
      and a.thread_of(id) == b.thread_of(id)
      and a.thread_at(id) == b.thread_at(id)
  }
}

pub spec fn have_same_posts(a: Board, b: Board) -> Bool {
  every id: PostId { a.post_at(id) == b.post_at(id) }
}

pub proof fn same_posts_look_alike(a: Board, b: Board) {
  require a.is_whole(), a.is_ordered(), a.is_derived(), b.is_derived(), have_same_posts(a, b)
  claim look_alike(a, b)

  prove every id: PostId { a.thread_of(id) == b.thread_of(id) } by { same_thread(a, b, id) }
}

pub proof fn alike_boards_mark_alike(a: Board, b: Board, thread: PostId, post: Post, id: PostId) {
  require look_alike(a, b)
  claim is_crossing(a, thread, post, id) == is_crossing(b, thread, post, id)
  claim is_unseen(a, thread, post, id) == is_unseen(b, thread, post, id)
}

proof fn same_thread(a: Board, b: Board, id: PostId) {
  require a.is_whole(), a.is_ordered(), a.is_threaded(), b.is_threaded(), have_same_posts(a, b)
  claim a.thread_of(id) == b.thread_of(id)
  decreases id.number + (a.post_at(id)?.seen else 0)

  if a.post_at(id)?.subject is some(:reply_to(parent)) { same_thread(a, b, parent) }
}

pub proof fn same_posts_have_one_fingerprint(a: Board, b: Board, side: Side, count: Count) {
  require a.is_fingerprinted(), b.is_fingerprinted()
  require every id: PostId {
    if id.side == side and id.number <= count {
      a.post_at(id) is some(post) and b.post_at(id) == post
    }
  }

  claim every n: Count {
    if n <= count { a.fingerprint_at(side, n) == b.fingerprint_at(side, n) }
  }

  if count > 0 { same_posts_have_one_fingerprint(a, b, side, count - 1) }
}
