// A side's stored data with no server around it, for the tests of the exchange.
import ./board { Draft }
import ./bundle { Bundle }
import ./post { PostId, Side, Subject }
import ./room { Room }
import ./state { DailyLimit, State }

pub fn new_side(side: Side) -> State { State { side } }

pub fn write(edit state: State, subject: Subject, author: Str = "ann") -> PostId {
  draft = Draft { subject, author, written_at: Moment.epoch(), text: "Hello" }
  state.publish(draft, DailyLimit {}) else panic("the parent isn't on the board")
}

pub fn pack(edit state: State, max_posts: Int = 1_000) -> Bundle {
  state.export(resend: false, room: Room { posts: max_posts })
}

// Returns how many posts appeared.
pub fn unpack(edit state: State, bundle: Bundle) -> Int {
  _ = state.receive(bundle)
  state.release(1_000)
}

pub fn numbers_in(bundle: Bundle) -> List<Int> { bundle.posts.map(post => Int(post.id.number)) }
