// A side's stored data with no server around it, for the tests of the exchange.
import random
import ./board { Draft }
import ./bundle { Bundle }
import ./file { File, FileId, hash_of }
import ./post { PostId, Side, Subject }
import ./room { Room }
import ./state { DailyLimit, Plan, State }

pub fn new_side(side: Side) -> State { State { side } }

pub fn noise(size: Int, seed: u64 = 1) -> List<u8> {
  var rng = random.new(seed)
  List.filled_by(size, _ => u8(rng.below(256)))
}

// Returns the upload's id.
pub fn upload(edit state: State, bytes: [u8], owner: Str = "ann") -> Text {
  id = "upload {state.uploads.rows.size() + 1}"
  file = File { name: "cast.csv", size: bytes.size, sha256: hash_of(bytes) }
  state.add_upload(id, owner, file, bytes, Moment.epoch())
  id
}

pub fn write(edit state: State, subject: Subject, author: Str = "ann") -> PostId {
  draft = Draft { subject, author, written_at: Moment.epoch(), text: "Hello" }
  state.publish(draft, DailyLimit {}) else panic("the parent isn't on the board")
}

// Opens a thread with these files.
pub fn write_with_files(edit state: State, files: [List<u8>]) -> PostId {
  upload_ids = files.map(bytes => upload(edit state, bytes))
  draft = Draft {
    subject: :title("Casts"),
    author: "ann",
    written_at: Moment.epoch(),
    text: "Hello",
    upload_ids,
  }

  state.publish(draft, DailyLimit {}) else panic("it answers nothing")
}

pub fn files_of(side: State, post: PostId) -> List<FileId> {
  side.own_files(post) else panic("that side wrote it")
}

pub fn pack(edit state: State, max_posts: Int = 1_000) -> Bundle {
  state.export(Plan { room: Room { posts: max_posts } })
}

// Returns how many posts appeared.
pub fn unpack(edit state: State, bundle: Bundle) -> Int {
  _ = state.receive(bundle)
  state.release(1_000)
}

pub fn numbers_in(bundle: Bundle) -> List<Int> { bundle.posts.map(post => Int(post.id.number)) }
