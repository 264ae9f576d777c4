// The posts that readers can see.
import server/store
import ./file { File, FileId }
import ./post { Body, Count, Place, Post, PostId, Side, Subject, Title }
import ./spans { Span }

// A count for each side.
pub data Counts { ship: Count = 0, shore: Count = 0 }

pub fn Counts.of(self, side: Side) -> Count {
  match side {
    :ship => @ship
    :shore => @shore
  }
}

pub fn Counts.set(edit self, side: Side, count: Count) {
  match side {
    :ship => @ship = count
    :shore => @shore = count
  }
}

pub fn Counts.is_within(self, other: Counts) -> Bool {
  @ship <= other.ship and @shore <= other.shore
}

pub fn Counts.joined(self, other: Counts) -> Counts {
  Counts { ship: max(@ship, other.ship), shore: max(@shore, other.shore) }
}

// A post's id as a table's key.
pub type Key = (Text, Int)

pub fn key(id: PostId) -> Key { (id.side.name, id.number) }

// A thread goes by the id of the post that opened it.
pub data Entry { thread: PostId, post: Post, fingerprint: Text }

// A strand is one side's posts in one thread. It goes by a single number because the prover can
// follow a range of index keys that have two parts, but not three.
pub fn strand_of(thread: PostId, side: Side) -> Int {
  thread.number * 4 + Int(thread.side) * 2 + Int(side)
}

// One person's posts in one UTC day share this key.
pub type DayKey = (Int, Int, Text)

pub fn day_key(side: Side, author: Str, moment: Moment) -> DayKey {
  (Int(side), moment.seconds().floor_div(86_400), author)
}

pub proof fn a_day_key_is_one_persons_day(a: Post, b: Post) {
  claim (day_key(a.id.side, a.author, a.written_at) == day_key(b.id.side, b.author, b.written_at))
    == (a.id.side == b.id.side
      and a.author == b.author
      and a.written_at.ms().floor_div(24h.ms()) == b.written_at.ms().floor_div(24h.ms()))
}

pub data EntryIndexes {
  in_strand: store.Index<(Int, Int)>,               // by strand and number
  by_author: store.Index<(Text, Text, Text, Int)>,  // by thread, side, author and number
  by_day: store.Index<DayKey>,                      // by side, day and author
}

pub EntryIndexes is store.Indexes<Key, Entry> {
  fn add_keys(edit self, id: Key, entry: Entry) {
    (side, number) = id
    @in_strand.add((strand_of(entry.thread, entry.post.id.side), number))
    @by_author.add((entry.thread.text(), side, entry.post.author, number))
    @by_day.add(day_key(entry.post.id.side, entry.post.author, entry.post.written_at))
  }
}

// `latest` is the place of the thread's last post.
pub data Thread { title: Title, latest: Place }

pub data ThreadIndexes { latest: store.Index<Place> }

pub ThreadIndexes is store.Indexes<Key, Thread> {
  fn add_keys(edit self, _id: Key, thread: Thread) { @latest.add(thread.latest) }
}

// The board has each side's posts from number 1 to its count in `shown`, and no others.
pub type Board {
  pub readonly posts: store.Table<Key, Entry, store.InMemory, EntryIndexes> = store.Table(),
  pub readonly threads: store.Table<Key, Thread, store.InMemory, ThreadIndexes> = store.Table(),
  pub readonly shown: Counts = Counts {},
}

pub Board is store.Tables

pub spec fn Board.post_at(self, id: PostId) -> Post? { @posts.row((id.side.name, id.number))?.post }

pub spec fn Board.thread_of(self, id: PostId) -> PostId? {
  @posts.row((id.side.name, id.number))?.thread
}

pub spec fn Board.thread_at(self, opening: PostId) -> Thread? {
  @threads.row((opening.side.name, opening.number))
}

pub spec fn Board.fingerprint_at(self, side: Side, count: Count) -> Text {
  if count > 0 and @posts.row((side.name, count)) is some(entry) { entry.fingerprint } else { "" }
}

// The counts say which posts are on the board, and each has all its predecessors there.
pub spec fn Board.is_whole(self) -> Bool {
  every id: PostId {
    if @post_at(id) is some(post) {
      post.id == id and id.number <= @shown.of(id.side) and post.seen <= @shown.of(id.side.other())
    } else {
      id.number > @shown.of(id.side)
    }
  }
    and every row_key: Key {
      if @posts.row(row_key) is some(entry) {
        row_key == (entry.post.id.side.name, entry.post.id.number)
      }
    }
}

// Every post comes later than each of its predecessors.
pub spec fn Board.is_ordered(self) -> Bool {
  every id: PostId, earlier_id: PostId {
    if @post_at(id) is some(post)
        and @post_at(earlier_id) is some(earlier)
        and post.follows(earlier_id) {
      if id.side == earlier_id.side { earlier.seen <= post.seen } else { earlier.seen < id.number }
    }
  }
}

// What a side had received when it wrote one post, it still had when it wrote its later ones.
pub spec fn Board.never_forgets(self, side: Side) -> Bool {
  every id: PostId, later_id: PostId, received: PostId {
    if id.side == side
        and later_id.side == side
        and id.number <= later_id.number
        and @post_at(id) is some(post)
        and @post_at(later_id) is some(later)
        and post.came_after(received) {
      later.came_after(received)
    }
  }
}

// A reply is in the thread of what it answers, and any other post opens a thread with its title.
pub spec fn Board.is_threaded(self) -> Bool {
  every id: PostId {
    if @post_at(id) is some(post) {
      match post.subject {
        :title(title) => @thread_of(id) == id and @thread_at(id)?.title == title
        :reply_to(parent) => @thread_of(id) == @thread_of(parent) and @thread_at(id) is none
      }
    } else {
      @thread_at(id) is none
    }
  }
}

// Each thread is listed at the place of its last post.
pub spec fn Board.is_listed(self) -> Bool {
  (every id: PostId {
    if @post_at(id) is some(post) and @thread_of(id) is some(opening) {
      @thread_at(opening) is some(thread) and post.place() <= thread.latest
    }
  })
    and every opening: PostId {
      if @thread_at(opening) is some(thread) {
        any id: PostId {
          @thread_of(id) == opening and @post_at(id) is some(post) and post.place() == thread.latest
        }
      }
    }
}

// Each post's fingerprint is made from the post and the fingerprint before it.
pub spec fn Board.is_fingerprinted(self) -> Bool {
  every id: PostId {
    if @post_at(id) is some(post) {
      earlier = @fingerprint_at(id.side, id.number - 1)
      post.fingerprint(earlier) returns _
        and @fingerprint_at(id.side, id.number) == post.fingerprint(earlier)
    }
  }
}

// All else that the board stores follows from its posts, whatever order they were shown in.
pub spec fn Board.is_derived(self) -> Bool {
  @is_threaded() and @is_listed() and @is_fingerprinted()
}

// These say what `is_whole` and `is_ordered` mean to a reader.
pub proof fn predecessors_come_first(board: Board, id: PostId, earlier_id: PostId) {
  require board.is_whole(), board.is_ordered()
  claim if board.post_at(id) is some(post) and post.follows(earlier_id) {
    board.post_at(earlier_id) is some(earlier) and earlier.place() < post.place()
  }
}

pub proof fn a_reply_follows_what_it_answers(post: Post) {
  claim if post.subject is :reply_to(parent) { post.follows(parent) }
}

pub fn Board.new() -> Board { Board {} }

pub fn Board.has(self, id: PostId) -> Bool { id.number <= @shown.of(id.side) }

pub fn Board.has_file(self, side: Side, id: FileId) -> Bool {
  @posts.get((side.name, id.number)) is some(entry) and entry.post.file_ids().has(id)
}

// Returns a post that's known to be on the board.
pub fn Board.entry(self, id: PostId) -> Entry {
  @posts.get(key(id)) else panic("the board has every post up to its counts")
}

// Returns the fingerprint of a side's first posts, which have to be on the board.
pub fn Board.fingerprint(self, side: Side, count: Count) -> Text {
  if count == 0 { "" } else { @entry(PostId { side, number: count }).fingerprint }
}

pub fn Board.next_id(self, side: Side) -> PostId { PostId { side, number: @shown.of(side) + 1 } }

pub fn Board.written_in(self, day: DayKey) -> Int { @posts.count_by(it => it.by_day, day) }

pub spec fn Board.has_predecessors_of(self, post: Post) -> Bool {
  post.id.number - 1 <= @shown.of(post.id.side) and post.seen <= @shown.of(post.id.side.other())
}

// Whether the post says that it saw less than the one before it. That takes a reused number.
pub spec fn Board.contradicts(self, post: Post) -> Bool {
  post.id.number > 1
    and @posts.row((post.id.side.name, post.id.number - 1)) is some(before)
    and before.post.seen > post.seen
}

// Returns whether the post is its side's next, and all its predecessors are on the board.
pub fn Board.is_ready_for(self, post: Post) -> Bool {
  claim result == (not @has(post.id) and @has_predecessors_of(post) and not @contradicts(post))

  PostId { side, number } = post.id
  if number != @shown.of(side) + 1 or post.seen > @shown.of(side.other()) { return false }

  // A side never sees less than it did before, and `Post.place` relies on that.
  number == 1 or @entry(PostId { side, number: number - 1 }).post.seen <= post.seen
}

pub fn Board.show(edit self, take post: Post) {
  require @is_ready_for(post)
  claim every id: PostId {
    @post_at(id) == if id == (old post).id { some(old post) } else { (old self).post_at(id) }
  }

  claim if (old self).is_whole() { @is_whole() }
  claim if (old self).is_whole() and (old self).is_ordered() { @is_ordered() }
  claim if (old self).is_whole() and (old self).is_threaded() { @is_threaded() }
  claim if (old self).is_whole() and (old self).is_threaded() and (old self).is_listed() {
    @is_listed()
  }

  claim if (old self).is_whole() and (old self).is_fingerprinted() { @is_fingerprinted() }

  // An index's count stops at `1 << 50`.
  claim every day: DayKey {
    is_its_day = day == day_key((old post).id.side, (old post).author, (old post).written_at)
    @written_in(day)
      == if is_its_day {
        min((old self).written_in(day) + 1, 1 << 50)
      } else {
        (old self).written_in(day)
      }
  }

  thread = match post.subject {
    :title(title) => {
      @threads.insert(key(post.id), Thread { title, latest: post.place() })
      post.id
    }
    :reply_to(parent) => {
      opening = @entry(parent).thread
      is_found = @threads.update(key(opening), row => {
        if row.latest < post.place() { row.latest = post.place() }
      })

      if not is_found { panic("every post's thread is on the board") }
      opening
    }
  }

  fingerprint = post.fingerprint(@fingerprint(post.id.side, post.id.number - 1))
  @shown.set(post.id.side, post.id.number)
  @posts.insert(key(post.id), Entry { thread, post, fingerprint })
}

// What a member has written, before it has a place on the board.
pub data Draft {
  subject: Subject,
  author: Text,
  written_at: Moment,
  text: Body,
  upload_ids: List<Text> = [],
}

pub fn Board.write(
  edit self,
  here: Side,
  draft: Draft,
  held: List<Span>,
  files: List<File>,
) -> PostId {
  require if draft.subject is :reply_to(parent) { @has(parent) }
  claim every other: PostId {
    if result != other { @post_at(other) == (old self).post_at(other) }
  }

  Draft { subject, author, written_at, text, .. } = draft
  id = @next_id(here)

  // allow(slow-guard): The test of readiness looks up one row.
  @show(Post { id, seen: @shown.of(here.other()), held, subject, author, written_at, text, files })
  id
}
