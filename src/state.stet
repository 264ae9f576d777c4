// The stored data, and the rules that every change to it has to follow.
import server/saved_state { Tx }
import server/store
import ./board { Board, Draft, key }
import ./link { Link }
import ./post { Post, PostId, Side }
import ./spans
import ./unread { Bookmarks }

pub type State {
  pub side: Side? = none,  // This is set at the first start, before any request.
  pub board: Board = Board.new(),
  pub link: Link = Link.new(),
  pub bookmarks: Bookmarks = Bookmarks.new(),
}

pub State is store.Tables

pub const database = saved_state.Database<State>.new()

pub fn State.here(self) -> Side { @side else panic("main sets the side before it serves") }

// Returns none if the draft answers a post that isn't on the board.
pub fn State.publish(edit self, draft: Draft) -> PostId? {
  @board.write(@here(), draft, held: spans.of(@link.held.all().keys()))
}

pub State is saved_state.Stored {
  keeps_members = true

  fn rules(before: State, after: State, edit tx: Tx) {
    // A new field won't compile until it's listed here.
    State { side, board, link, bookmarks } = after

    tx.guard_rule("a copy never changes sides", before.side is none or side == before.side)

    posts_stay = board.posts.all_old_rows(before.board.posts, _ => false)
    tx.guard_rule("a post is never changed or removed", posts_stay)

    in_order = board.posts.all_changes(before.board.posts, (_, _, added) => {
      if added is some(entry) { has_predecessors(board, entry.post) } else { true }
    })

    tx.guard_rule("a post appears only with its predecessors", in_order)

    none_dropped = link.held.all_changes(before.link.held, (_, was, _) => {
      if was is some(post) { board.posts.get(key(post.id))?.post == post } else { true }
    })

    tx.guard_rule("a held post leaves the hold only for the board", none_dropped)

    only_own = bookmarks.rows.all_changes(
      before.bookmarks.rows,
      ((member_id, _), _, _) => member_id == tx.user_id,
    )
    tx.guard_rule("a member moves only their own bookmarks", only_own)

    none_ahead = bookmarks.rows.all_new_values(
      before.bookmarks.rows,
      bookmark => bookmark.through,
      through => through.is_within(board.shown),
    )
    tx.guard_rule("a post can't be marked as read before it appears", none_ahead)
  }
}

// This looks for the latest predecessor from each side, which came with its own in turn.
fn has_predecessors(board: Board, post: Post) -> Bool {
  (post.id.number == 1 or board.posts.has((post.id.side.name, post.id.number - 1)))
    and (post.seen == 0 or board.posts.has((post.id.side.other().name, post.seen)))
}
