// Reading a thread, a page at a time.
import ./board { Board, Counts, Key, strand_of }
import ./post { Count, Post, PostId, Side }

// How far someone has got in a thread. It has a number for each side, because a late arrival can
// sort before what they've read, but it always comes after the last post from its own side. It's
// written as "12.7", with the ship's number first.
pub data Bookmark { through: Counts = Counts {} }

pub spec fn Bookmark.covers(self, id: PostId) -> Bool { id.number <= @through.of(id.side) }

pub Bookmark is Shown {
  fn text(self) -> Text { "{@through.ship}.{@through.shore}" }
}

pub Bookmark is FromText {
  misfit = "must be a bookmark, such as 12.7"

  fn read(text: Str) -> Bookmark? {
    (ship, shore) = text.cut('.')
    Bookmark { through: Counts { ship: try read_count(ship), shore: try read_count(try shore) } }
  }
}

fn read_count(text: Str) -> Count? { Count.of(try text.to_int()) }

pub type PageSize = Int where 1 <= it <= 200

pub data Page { posts: List<Post> = [], bookmark: Bookmark, has_more: Bool = false }

// Returns the thread's first posts that the bookmark doesn't cover.
pub fn page(board: Board, thread: PostId, after: Bookmark, limit: PageSize) -> Page {
  claim if board.is_whole() {
    every i, post in result.posts {
      board.post_at(post.id) == post
        and board.thread_of(post.id) == thread
        and not after.covers(post.id)
        and every j in 0..i { result.posts[j].place() <= post.place() }
    }
  }

  // The next bookmark passes over just this page, so no post is skipped or marked as read unseen.
  claim if board.is_whole() and board.is_ordered() {
    every id: PostId {
      if board.thread_of(id) == thread {
        result.bookmark.covers(id)
          == (after.covers(id) or any post in result.posts { post.id == id })
      }
    }
  }

  // The page is full, or else it reaches the end of the thread.
  claim if result.has_more { result.posts.size == limit }
  claim if board.is_whole() and not result.has_more {
    every id: PostId {
      if board.thread_of(id) == thread and not after.covers(id) {
        any post in result.posts { post.id == id }
      }
    }
  }

  ship = posts_after(board, thread, :ship, after.through.ship, limit + 1)
  shore = posts_after(board, thread, :shore, after.through.shore, limit + 1)
  var posts = (ship + shore).sorted_by(post => post.place()), bookmark = after
  has_more = posts.size > limit
  posts.truncate(limit)
  for post in posts { bookmark.through.set(post.id.side, post.id.number) }
  Page { posts, bookmark, has_more }
}

// Returns the thread's first posts that a side wrote after this number.
pub fn posts_after(
  board: Board,
  thread: PostId,
  side: Side,
  number: Count,
  limit: Int,
) -> List<Post> {
  claim if board.is_whole() {
    every post in result {
      board.post_at(post.id) == post
        and board.thread_of(post.id) == thread
        and post.id.side == side
        and post.id.number > number
    }
  }

  claim if board.is_whole() {
    every i in 0..result.size, j in 0..i { result[j].id.number <= result[i].id.number }
  }

  // Only the limit leaves a post out, and then it's a later one.
  claim result.size <= max(limit, 0)
  claim if board.is_whole() {
    every id: PostId {
      if board.thread_of(id) == thread and id.side == side and id.number > number {
        (any post in result { post.id == id })
          or (result.size >= limit and every post in result { post.id.number < id.number })
      }
    }
  }

  keys = keys_after(board, strand_of(thread, side), number, limit)
  keys.map(((_, found)) => board.entry(PostId { side, number: found }).post)
}

spec fn comes_after(board: Board, key: Key, strand: Int, number: Int) -> Bool {
  board.posts.row(key) is some(entry)
    and strand_of(entry.thread, entry.post.id.side) == strand
    and key.1 > number
}

fn keys_after(board: Board, strand: Int, number: Int, limit: Int) -> List<Key> {
  claim every key in result { comes_after(board, key, strand, number) }
  claim every i in 0..result.size, j in 0..i { result[j].1 <= result[i].1 }

  claim result.size <= max(limit, 0)
  claim every key: Key {
    if comes_after(board, key, strand, number) {
      result.has(key) or (result.size >= limit and every found in result { found.1 <= key.1 })
    }
  }

  board.posts.all_by(it => it.in_strand).after((strand, number)).under(strand).limit(limit).keys()
}

// Returns how many of the thread's posts the bookmark doesn't cover.
pub fn count_after(board: Board, thread: PostId, after: Bookmark) -> Int {
  Side.all.sum(side => {
    strand = strand_of(thread, side)
    rows = board.posts.all_by(it => it.in_strand).under(strand)
    rows.after((strand, after.through.of(side))).count()
  })
}
