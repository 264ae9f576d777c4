// What each member has read. That stays on their side.
import server/store
import ./board { Board }
import ./post { Post, PostId, Side }
import ./reading { Bookmark }

pub data Reader { id: Text, name: Text, side: Side }

// A member's bookmark in each thread, by their id and the thread's.
pub type Bookmarks { pub readonly rows: store.Table<(Text, Text), Bookmark> = store.Table() }

pub Bookmarks is store.Tables

pub fn Bookmarks.new() -> Bookmarks { Bookmarks {} }

// No bookmark covers a post that has yet to appear.
pub spec fn Bookmarks.are_within(self, board: Board) -> Bool {
  every row_key: (Text, Text) {
    if @rows.row(row_key) is some(bookmark) {
      bookmark.through.ship <= board.shown.ship and bookmark.through.shore <= board.shown.shore
    }
  }
}

pub fn Bookmarks.of(self, member_id: Str, thread: PostId) -> Bookmark {
  @rows.get((member_id, thread.text())) else Bookmark {}
}

// Moves the bookmark forward, and never back. Returns false if it covers posts that haven't
// appeared, since they'd then arrive already read.
pub fn Bookmarks.mark_read(
  edit self,
  board: Board,
  member_id: Str,
  thread: PostId,
  to: Bookmark,
) -> Bool {
  claim result == (to.through.ship <= board.shown.ship and to.through.shore <= board.shown.shore)
  claim every id: PostId {
    @of(member_id, thread).covers(id)
      == ((old self).of(member_id, thread).covers(id) or (result and to.covers(id)))
  }

  if not to.through.is_within(board.shown) { return false }
  from = @of(member_id, thread)
  @rows.put((member_id, thread.text()), Bookmark { through: from.through.joined(to.through) })
  true
}

pub fn is_unread(post: Post, reader: Reader, bookmark: Bookmark) -> Bool {
  is_own = post.id.side == reader.side and post.author == reader.name
  not is_own and post.id.number > bookmark.through.of(post.id.side)
}

pub proof fn a_late_arrival_is_unread(
  bookmarks: Bookmarks,
  board: Board,
  reader: Reader,
  thread: PostId,
  late: Post,
) {
  require board.is_whole(), bookmarks.are_within(board)
  require late.id.side != reader.side, board.post_at(late.id) is none
  claim is_unread(late, reader, bookmarks.of(reader.id, thread))
}

// Counts the thread's posts for which `is_unread` is true, without visiting them.
pub fn count(board: Board, thread: PostId, reader: Reader, bookmark: Bookmark) -> Int {
  side = reader.side.name
  own = board.posts.all_by(it => it.by_author).under((thread.text(), side, reader.name))
  own_after =
    own.after((thread.text(), side, reader.name, bookmark.through.of(reader.side))).count()
  reading.count_after(board, thread, bookmark) - own_after
}
