import ./state { broken_by }

// Adds a post without asking whether it's ready, as a bug might.
fn force(edit board: Board, id: PostId, seen: Count) {
  post = Post {
    id,
    seen,
    held: [],
    subject: :title("Ice"),
    author: "ann",
    written_at: Moment.epoch(),
    text: "Hello",
  }

  board.posts.insert(key(id), Entry { thread: id, post, fingerprint: "" })
}

test "a post appears only with its predecessors" {
  (id, rule) = (PostId { side: :ship, number: 2 }, "a post appears only with its predecessors")
  expect broken_by(state => force(edit state.board, id, seen: 0)) is none
  expect broken_by(state => force(edit state.board, id, seen: 1)) == rule
  expect broken_by(state => force(edit state.board, PostId { ..id, number: 3 }, seen: 0)) == rule
}
