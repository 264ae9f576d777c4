// Adds a post without asking whether it's ready, as a bug might.
pub fn force(edit board: Board, id: PostId, seen: Count) {
  post = Post {
    id,
    seen,
    held: [],
    subject: :title("Ice"),
    author: "ann",
    written_at: Moment.epoch(),
    text: "Hello",
  }

  board.posts.insert(key(id), Entry { thread: id, post, fingerprint: "" })
}
