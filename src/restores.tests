// Random voyages in which either side may go back to any data that it ever had, and so give a
// post's number to another. The proofs go by numbers, so these go by the posts themselves.
import random
import ./bundle { Bundle }
import ./post { Post, Side }
import ./state { State }
import ./bare_side { new_side, pack, unpack, write }

data Station { state: State, backups: List<State> = [], exported: List<Bundle> = [] }

// What each post's author could see. Every post has an author of its own, to tell it by.
data Authors { could_see: Map<Text, List<Post>> = Map() }

fn posts_on(state: State) -> List<Post> {
  state.board.posts.all().values().map(entry => entry.post)
}

fn Authors.check(self, state: State) {
  shown = posts_on(state)
  for post in shown {
    seen = @could_see.get(post.author) else panic("it was written")
    expect seen.all(earlier => shown.has(earlier))
  }
}

fn is_accepted(edit state: State, bundle: Bundle) -> Bool {
  _ = unpack(edit state, bundle) catch :diverged { return false }
  true
}

// It may have heard of one that was lost on the way, and then in a restore.
fn awaits_a_post(state: State) -> Bool {
  state.link.heard_of > state.board.shown.of(state.here().other())
}

fn pick_recent<T: Copy>(items: [T], edit rng: random.Rng) -> T? { rng.choice(items.last_items(6)) }

fn Authors.step(edit self, edit here: Station, there: Station, edit rng: random.Rng) {
  here.backups.push(copy here.state)
  match rng.below(13) {
    0..=3 => {
      author = "author {@could_see.size}"
      @could_see[author] = posts_on(here.state)
      _ = write(edit here.state, :title("Ice"), author)
    }
    4..=7 => here.exported.push(pack(edit here.state, 1 + rng.below(2)))
    8..=11 => _ = is_accepted(edit here.state, pick_recent(there.exported, edit rng) else return)
    else => here.state = pick_recent(here.backups, edit rng) else panic("one was just taken")
  }

  @check(here.state)
}

test "after any restores, a post has what its author saw, and a split never goes unreported" (
  seed: u64,
) {
  var rng = random.new(seed), authors = Authors {}
  var ship = Station { state: new_side(:ship) }, shore = Station { state: new_side(:shore) }
  for _ in 0..5 + rng.below(20) {
    authors.step(edit ship, shore, edit rng)
    authors.step(edit shore, ship, edit rng)
  }

  // No more bundles are lost, so the boards come to agree, or an operator is told that they can't.
  var is_reported = false
  for _ in 0..4 {
    ashore = is_accepted(edit shore.state, pack(edit ship.state))
    aboard = is_accepted(edit ship.state, pack(edit shore.state))
    is_reported = not ashore or not aboard
  }

  authors.check(ship.state)
  authors.check(shore.state)
  are_split = posts_on(ship.state) != posts_on(shore.state)
  expect is_reported == (are_split or awaits_a_post(ship.state) or awaits_a_post(shore.state))
}
