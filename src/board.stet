// The posts that readers can see.
import server/store
import ./post { Count, Post, PostId, Side }

// A count for each side.
pub data Counts { ship: Count = 0, shore: Count = 0 }

pub fn Counts.of(self, side: Side) -> Count {
  match side {
    :ship => @ship
    :shore => @shore
  }
}

pub fn Counts.set(edit self, side: Side, count: Count) {
  match side {
    :ship => @ship = count
    :shore => @shore = count
  }
}

// A post's id as a table's key.
pub type Key = (Text, Int)

pub fn key(id: PostId) -> Key { (id.side.name, id.number) }

// The board has each side's posts from number 1 to its count in `shown`, and no others.
pub type Board {
  pub readonly posts: store.Table<Key, Post> = store.Table(),
  pub readonly shown: Counts = Counts {},
}

pub Board is store.Tables

pub fn Board.new() -> Board { Board {} }

pub fn Board.next_id(self, side: Side) -> PostId { PostId { side, number: @shown.of(side) + 1 } }

pub fn Board.show(edit self, take post: Post) {
  require post.id == @next_id(post.id.side)

  @shown.set(post.id.side, post.id.number)
  @posts.insert(key(post.id), post)
}
