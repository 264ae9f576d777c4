// Random voyages, in which bundles are lost, repeated and imported in any order. After each step,
// the sides are compared with a model that's written from the spec's words. It keeps whole sets of
// ids, where the code keeps counts.
import random
import server/saved_state
import ./bundle { Bundle }
import ./crossing
import ./post { Post, PostId, Side, Subject }
import ./reading { Bookmark }
import ./state { State }
import ./unread { Reader }
import ./bare_side { new_side, pack, unpack, write }

type Person = ann | bo
type Few = Int where 1 <= it <= 3

// A u8 picks one of the posts or bundles that there are so far, counting back from the latest.
// `interrupt` is an import with a reply written partway through it.
type Action =
  | open(Person)
  | answer(Person, u8)
  | export(Few)
  | resend
  | take_in(u8)
  | read(u8, Few)
  | interrupt(u8)
  | restore

data Written {
  id: PostId,
  author: Person,
  parent: PostId?,
  thread: PostId,
  could_see: List<PostId>,
  side_had: List<PostId>,
}

// It's taken after each post, so going back to it loses none of this side's own.
data Backup { state: State, has: List<PostId> = [], ann_read: List<PostId> = [] }

data Station {
  state: State,
  backup: Backup,
  has: List<PostId> = [],
  exported: List<Bundle> = [],
  ann_read: List<PostId> = [],
}

data Model { posts: List<Written> = [] }

fn Model.visible(self, has: [PostId]) -> List<Written> {
  @posts.filter(post => has.has(post.id) and post.could_see.all(id => has.has(id)))
}

fn have_crossed(a: Written, b: Written) -> Bool {
  a.id != b.id
    and a.thread == b.thread
    and a.parent is not none
    and b.parent is not none
    and not a.side_had.has(b.id)
    and not b.side_had.has(a.id)
}

fn are_unseen(a: Written, b: Written) -> Bool {
  a.id != b.id
    and a.thread == b.thread
    and a.parent is not none
    and b.parent is not none
    and not a.could_see.has(b.id)
    and not b.could_see.has(a.id)
    and not have_crossed(a, b)
}

fn pick<T: Copy>(items: [T], back: u8) -> T? {
  if items.is_empty() { none } else { items[items.size - 1 - back % items.size] }
}

fn Model.write(
  edit self,
  edit here: Station,
  author: Person,
  visible: [Written],
  parent: Written?,
) {
  subject: Subject = if parent is some(post) {
    :reply_to(post.id)
  } else {
    :title("Day {@posts.size}")
  }

  could_see = visible.map(post => post.id)
  id = write(edit here.state, subject, author.name)
  thread = parent?.thread else id
  @posts.push(Written { id, author, parent: parent?.id, thread, could_see, side_had: here.has })
  here.has.push(id)
  here.backup = Backup { state: copy here.state, has: here.has, ann_read: here.ann_read }
}

fn take_in(edit here: Station, bundle: Bundle) {
  _ = unpack(edit here.state, bundle)
  for post in bundle.posts { _ = here.has.push_unique(post.id) }

  // A second import shows nothing, and makes no difference to the next bundle.
  var once = copy here.state, twice = copy here.state
  expect unpack(edit twice, bundle) == 0
  expect pack(edit twice) == pack(edit once)
}

// Only the first of the posts that are ready has appeared when Bo writes.
fn Model.interrupt(edit self, edit here: Station, bundle: Bundle) {
  before = @visible(here.has)
  _ = here.state.receive(bundle)
  for post in bundle.posts { _ = here.has.push_unique(post.id) }
  ready = @visible(here.has).filter(post => not before.has(post))
  expect here.state.release(1) == min(ready.size, 1)

  visible = before + ready.first_items(1)
  @write(edit here, :bo, visible, pick(visible, 0))
  expect here.state.release(1_000) == max(ready.size - 1, 0)
}

fn Model.act(edit self, edit here: Station, there: Station, action: Action) {
  visible = @visible(here.has)
  match action {
    :open(author) => @write(edit here, author, visible, none)
    :answer(author, back) => @write(edit here, author, visible, pick(visible, back))
    :interrupt(back) => @interrupt(edit here, pick(there.exported, back) else return)
    :restore => {
      here.state = copy here.backup.state
      here.has = here.backup.has
      here.ann_read = here.backup.ann_read
      _ = here.state.release(1_000)  // Main does this as it starts.
    }
    :export(room) => here.exported.push(pack(edit here.state, room))
    :resend => here.state.link.resend_unconfirmed()
    :take_in(back) => take_in(edit here, pick(there.exported, back) else return)
    :read(back, limit) => {
      thread = pick(visible, back)?.thread else return
      page = reading.page(here.state.board, thread, here.state.bookmarks.of("ann", thread), limit)
      expect here.state.bookmarks.mark_read(here.state.board, "ann", thread, page.bookmark)
      here.ann_read.extend(page.posts.map(post => post.id))
    }
  }
}

// Reads it two posts at a time.
fn whole_thread(state: State, thread: PostId) -> List<Post> {
  var posts = List<Post>(), bookmark = Bookmark {}
  loop {
    page = reading.page(state.board, thread, bookmark, 2)
    posts.extend(page.posts)
    if not page.has_more { return posts }
    bookmark = page.bookmark
  }
}

fn Model.check(self, here: Station) {
  visible = @visible(here.has).sorted_by(post => (post.could_see.size, post.id.side == :shore))
  expect here.state.board.posts.size() == visible.size
  openings = visible.filter(post => post.parent is none)
  expect here.state.board.threads.size() == openings.size
  for opening in openings {
    check_thread(here, opening.id, visible.filter(post => post.thread == opening.id))
  }

  var latest_first = List<PostId>()
  for post in visible.reversed() { _ = latest_first.push_unique(post.thread) }
  titles = latest_first.map(id => {
    "Day {@posts.find_where(post => post.id == id) else panic("it was written")}"
  })

  listed = here.state.board.threads.all_by(it => it.latest).reversed().values()
  expect listed.map(thread => "{thread.title}") == titles
}

fn check_thread(here: Station, thread: PostId, expected: [Written]) {
  board = here.state.board
  ann = Reader { id: "ann", name: "ann", side: here.state.here() }
  bookmark = here.state.bookmarks.of("ann", thread)
  shown = whole_thread(here.state, thread)
  expect shown.map(post => post.id) == expected.map(post => post.id)
  expect reading.count_after(board, thread, Bookmark {}) == expected.size

  var unread_count = 0
  for at, post in shown {
    written = expected.first_where(each => each.id == post.id) else panic("the ids match")
    expect not shown[at..].any(later => written.could_see.has(later.id))

    crossed = expected.filter(other => have_crossed(written, other)).map(other => other.id)
    expect crossing.crossed_with(board, thread, post, 1_000) == crossed
    unseen = expected.filter(other => are_unseen(written, other)).map(other => other.id)
    for limit in [2, 1_000] {
      expect crossing.unseen_with(board, thread, post, limit) == unseen.first_items(limit)
    }

    is_own = written.author == :ann and post.id.side == ann.side
    is_unread = not is_own and not here.ann_read.has(post.id)
    expect unread.is_unread(post, ann, bookmark) == is_unread
    if is_unread { unread_count += 1 }
  }

  expect unread.count(board, thread, ann, bookmark) == unread_count
}

fn Model.step(edit self, edit here: Station, there: Station, action: Action) {
  before = copy here.state
  @act(edit here, there, action)
  @check(here)
  if action is :restore { return }  // That replaces the data folder, and isn't the server's change.

  var tx = saved_state.fake_tx("ann", Moment.epoch())
  saved_state.run_rules(before, here.state, edit tx)
  expect tx.broken_rule is none
}

fn threads_of(state: State) -> List<List<Post>> {
  rows = state.board.threads.all_by(it => it.latest).keys()
  rows.map(key => whole_thread(state, (state.board.posts.get(key) else panic("it's there")).thread))
}

fn new_station(side: Side) -> Station {
  Station { state: new_side(side), backup: Backup { state: new_side(side) } }
}

fn sail(steps: [(Side, Action)]) {
  var model = Model {}
  var ship = new_station(:ship), shore = new_station(:shore)
  for (side, action) in steps {
    match side {
      :ship => model.step(edit ship, shore, action)
      :shore => model.step(edit shore, ship, action)
    }
  }

  // A restored ship's bundles look out of date until it hears which numbers it had used. The shore
  // hears that from the first bundle below.
  if steps.has((:ship, :restore)) { take_in(edit ship, pack(edit shore.state)) }

  // One bundle tells of what's lost, one asks for it and one brings it. The second does the
  // telling for the other direction, so four are enough for both.
  for _ in 0..2 {
    take_in(edit shore, pack(edit ship.state))
    take_in(edit ship, pack(edit shore.state))
  }

  expect ship.has.size == model.posts.size and shore.has.size == model.posts.size
  model.check(ship)
  model.check(shore)
  expect threads_of(ship.state) == threads_of(shore.state)
}

test "any voyage agrees with the model, and ends with identical threads" (
  steps: List<(Side, Action)>,
) {
  sail(steps)
}

// Generated lists are mostly too short for a post to be held while a reply is written.
test "so does a long and busy one" (seed: u64, has_restores: Bool) {
  set_time_limit(120s)
  var rng = random.new(seed)
  steps = List.filled_by(60, _ => {
    (author, back) = (Person.all[rng.below(2)], u8(rng.below(4)))
    action: Action = match rng.below(if has_restores { 24 } else { 22 }) {
      0 => :open(author)
      1..=6 => :answer(author, back)
      7..=11 => :export(1 + rng.below(3))
      12..=16 => :take_in(back)
      17 => :resend
      18 | 19 => :read(back, 1 + rng.below(3))
      20 | 21 => :interrupt(back)
      else => :restore
    }

    (Side.all[rng.below(2)], action)
  })

  sail(steps)
}
