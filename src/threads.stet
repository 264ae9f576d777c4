// The routes that members write and read with.
import json { Json }
import server/http { Created, Reply, Request, Response, SignedIn }
import server/verbs { Verbs }
import ./post { Body, Post, PostId, Title }
import ./state { database }

pub fn add_routes(edit router: http.Router<Text>) { router.write("POST /threads", start_thread) }

data NewThread is Json { title: Title, text: Body }
data Posted is Json { id: PostId }

fn start_thread(caller: SignedIn<Text>, request: Request, new: NewThread) -> Response {
  database.write(request, caller, (state, tx) => {
    author = tx.members.get(tx.user_id) else panic("members are never removed")
    id = state.board.next_id(state.here())
    state.board.show(Post {
      id,
      title: new.title,
      author: author.name,
      written_at: tx.now,
      text: new.text,
    })

    Created(Posted { id }).respond()
  })
}
