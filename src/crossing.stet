// Replies that passed each other on the way.
import ./board { Board }
import ./post { Post, PostId }
import ./spans

// Returns whether `other` had reached the post's side when the post was written.
fn had_received(post: Post, other: PostId) -> Bool {
  other.side == post.id.side or other.number <= post.seen or spans.has(post.held, other.number)
}

pub fn are_crossed(a: Post, b: Post) -> Bool {
  a.subject is :reply_to(_)
    and b.subject is :reply_to(_)
    and not had_received(a, b.id)
    and not had_received(b, a.id)
}

// Returns the first replies in the thread that crossed with this post, up to `limit`.
pub fn crossed_with(board: Board, thread: PostId, post: Post, limit: Int) -> List<PostId> {
  far_side = post.id.side.other().name
  rows = board.posts.all_by(it => it.in_thread).under((thread.text(), far_side))
  var found = List<PostId>()
  for row in rows.after((thread.text(), far_side, post.seen)) {
    other = row.value().post

    // Once that side has seen this post, it has for all its later ones too.
    if found.size == limit or other.seen >= post.id.number { break }
    if are_crossed(post, other) { found.push(other.id) }
  }

  found
}
