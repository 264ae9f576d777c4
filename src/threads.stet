// The routes that members write and read with.
import error
import json { Json }
import server/http { Created, Reply, Request, Response, SignedIn }
import server/verbs { Verbs }
import ./board { Draft, key }
import ./post { Body, Post, PostId, Side, Subject, Title }
import ./reading { Bookmark, PageSize }
import ./state { database }

pub fn add_routes(edit router: http.Router<Text>) {
  router.write("POST /threads", start_thread)
  router.write("POST /posts/:id/replies", reply)
  router.read("GET /threads", list_threads)
  router.read("GET /threads/:id", show_thread)
}

// ## Writing

data NewThread is Json { title: Title, text: Body }
data NewReply is Json { text: Body }
data Posted is Json { id: PostId, thread: PostId }

fn start_thread(caller: SignedIn<Text>, request: Request, new: NewThread) -> Response {
  publish(caller, request, :title(new.title), new.text)
}

fn reply(caller: SignedIn<Text>, request: Request, id: PostId, new: NewReply) -> Response {
  publish(caller, request, :reply_to(id), new.text)
}

fn publish(caller: SignedIn<Text>, request: Request, subject: Subject, text: Body) -> Response {
  database.write(request, caller, (state, tx) => {
    author = tx.members.get(tx.user_id) else panic("members are never removed")
    draft = Draft { subject, author: author.name, written_at: tx.now, text }
    id = error.found(state.board.write(state.here(), draft))
    Created(Posted { id, thread: state.board.entry(id).thread }).respond()
  })
}

// ## Reading a thread

data ThreadQuery is http.Query { after: Bookmark = Bookmark {}, limit: PageSize = 50 }

data PostView {
  id: PostId,
  reply_to: PostId?,
  side: Side,
  author: Text,
  written_at: Moment,
  text: Text,
}

PostView is Json { writes_null = true }

data ThreadView is Json {
  id: PostId,
  title: Text,
  posts: List<PostView>,
  bookmark: Bookmark,
  more: Bool,
}

fn view_of(post: Post) -> PostView {
  PostView {
    id: post.id,
    reply_to: if post.subject is :reply_to(parent) { parent } else { none },
    side: post.id.side,
    author: post.author,
    written_at: post.written_at,
    text: post.text,
  }
}

fn show_thread(_: SignedIn<Text>, request: Request, id: PostId, query: ThreadQuery) -> ThreadView {
  database.read(request, state => {
    title = error.found(state.board.threads.get(key(id))).title
    page = reading.page(state.board, id, query.after, query.limit)
    posts = page.posts.map(post => view_of(post))
    ThreadView { id, title, posts, bookmark: page.bookmark, more: page.has_more }
  })
}

// ## Listing threads

data ListQuery is http.Query { from: Text = "", limit: PageSize = 50 }

data Summary { id: PostId, title: Text, side: Side, author: Text, posts: Int }
data ThreadList { threads: List<Summary>, next: Text? }
ThreadList is Json { writes_null = true }

fn list_threads(_: SignedIn<Text>, request: Request, query: ListQuery) -> ThreadList {
  database.read(request, state => {
    rows = state.board.threads.all_by(it => it.latest).reversed()
    page = rows.page(query.from, query.limit, (thread_key, thread) => {
      opening = state.board.posts.get(thread_key) else panic("a thread has its first post")
      Post { id, author, .. } = opening.post
      posts = reading.post_count(state.board, id)
      Summary { id, title: thread.title, side: id.side, author, posts }
    })

    ThreadList { threads: page.items, next: page.next }
  })
}
