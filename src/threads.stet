// The routes that members write and read with.
import error
import json { Json }
import settings
import server/http { Created, Reply, Request, Response, SignedIn }
import server/verbs { Verbs }
import ./board { Board, Draft, key }
import ./crossing
import ./post { Body, Post, PostId, Side, Subject, Title }
import ./reading { Bookmark, PageSize }
import ./sharing { FileView }
import ./state { DailyLimit, OverLimit, database }
import ./unread { Reader }
import ./uploads { NotAttachable }

// After a long silence, every reply on one side is crossed or unseen with every reply on the other.
const max_listed = 50

pub fn add_routes(edit router: http.Router<Text>) {
  router.write("POST /threads", start_thread)

  // The log may show what a member answers, which everyone can see, but never what they read.
  router.with(http.Options { logged_params: ["id"] }, group => {
    group.write("POST /posts/:id/replies", reply)
  })

  router.read("GET /threads", list_threads)
  router.read("GET /threads/:id", show_thread)
  router.write("POST /threads/:id/read", mark_read)
}

// ## Writing

data NewThread is Json { title: Title, text: Body, files: List<Text> = [] }
data NewReply is Json { text: Body, files: List<Text> = [] }
data Posted is Json { id: PostId, thread: PostId }

fn start_thread(caller: SignedIn<Text>, request: Request, new: NewThread) -> Response {
  publish(caller, request, :title(new.title), new.text, new.files)
}

fn reply(caller: SignedIn<Text>, request: Request, id: PostId, new: NewReply) -> Response {
  publish(caller, request, :reply_to(id), new.text, new.files)
}

fn publish(
  caller: SignedIn<Text>,
  request: Request,
  subject: Subject,
  text: Body,
  upload_ids: List<Text>,
) -> Response {
  database.write(request, caller, (state, tx) => {
    author = tx.members.get(tx.user_id) else panic("members are never removed")
    draft = Draft { subject, author: author.name, written_at: tx.now, text, upload_ids }
    limit = settings.Given<DailyLimit>.get()
    published = state.publish(draft, limit) catch e {
      fail match e {
        OverLimit(_) => error.new(
          429,
          "you've reached the limit of {limit.posts} for this UTC day",
          code: "daily_limit",
        )
        NotAttachable(_) => error.bad_request(
          "files must be up to five different uploads of your own that no post has"
        )
      }
    }

    id = error.found(published)
    Created(Posted { id, thread: state.board.entry(id).thread }).respond()
  })
}

// ## Reading a thread

fn reader_for(caller: SignedIn<Text>) -> Reader {
  member = database.members().get(caller.id) else panic("members are never removed")
  Reader { id: member.id, name: member.name, side: database.state().here() }
}

data ThreadQuery is http.Query { after: Bookmark = Bookmark {}, limit: PageSize = 50 }

data PostView {
  id: PostId,
  reply_to: PostId?,
  side: Side,
  author: Text,
  written_at: Moment,
  text: Text,
  files: List<FileView>,
  unread: Bool,
  crossed_with: List<PostId>,
  more_crossed: Bool,
  unseen_with: List<PostId>,
  more_unseen: Bool,
}

PostView is Json { writes_null = true }

data ThreadView is Json {
  id: PostId,
  title: Text,
  posts: List<PostView>,
  bookmark: Bookmark,
  more: Bool,
}

fn view_of(
  board: Board,
  thread: PostId,
  post: Post,
  is_unread: Bool,
  files: List<FileView>,
) -> PostView {
  // A reader is told only of real crossings, and of them all unless the post says there are more.
  claim if board.is_whole() {
    every id in result.crossed_with { crossing.is_crossing(board, thread, post, id) }
  }

  claim if result.more_crossed { result.crossed_with.size == max_listed }
  claim if board.is_whole()
      and board.never_forgets(post.id.side.other())
      and not result.more_crossed {
    every id: PostId {
      if crossing.is_crossing(board, thread, post, id) { result.crossed_with.has(id) }
    }
  }

  // Any other reply that this one missed is unseen, in the same way. None is in both lists.
  claim if board.is_whole() {
    every id in result.unseen_with {
      crossing.is_unseen(board, thread, post, id) and not result.crossed_with.has(id)
    }
  }

  claim if result.more_unseen { result.unseen_with.size == max_listed }
  claim if board.is_whole()
      and board.is_ordered()
      and board.never_forgets(post.id.side.other())
      and not result.more_unseen {
    every id: PostId {
      if crossing.is_unseen(board, thread, post, id) { result.unseen_with.has(id) }
    }
  }

  crossed = crossing.crossed_with(board, thread, post, max_listed + 1)
  unseen = crossing.unseen_with(board, thread, post, max_listed + 1)
  PostView {
    id: post.id,
    reply_to: if post.subject is :reply_to(parent) { parent } else { none },
    side: post.id.side,
    author: post.author,
    written_at: post.written_at,
    text: post.text,
    files,
    unread: is_unread,
    crossed_with: crossed.first_items(max_listed),
    more_crossed: crossed.size > max_listed,
    unseen_with: unseen.first_items(max_listed),
    more_unseen: unseen.size > max_listed,
  }
}

fn show_thread(
  caller: SignedIn<Text>,
  request: Request,
  id: PostId,
  query: ThreadQuery,
) -> ThreadView {
  reader = reader_for(caller)
  database.read(request, state => {
    title = error.found(state.board.threads.get(key(id))).title
    page = reading.page(state.board, id, query.after, query.limit)
    read_to = state.bookmarks.of(reader.id, id)
    posts = page.posts.map(post => {
      is_unread = unread.is_unread(post, reader, read_to)
      view_of(state.board, id, post, is_unread, sharing.views_of(state, post))
    })

    ThreadView { id, title, posts, bookmark: page.bookmark, more: page.has_more }
  })
}

data ReadTo is Json { bookmark: Bookmark }

// The member sends the bookmark of the page that they read, so a post that has arrived since then
// stays unread.
fn mark_read(caller: SignedIn<Text>, request: Request, id: PostId, read_to: ReadTo) -> Response {
  database.write(request, caller, (state, tx) => {
    if not state.board.threads.has(key(id)) { fail error.not_found() }
    if not state.bookmarks.mark_read(state.board, tx.user_id, id, read_to.bookmark) {
      fail error.conflict("that bookmark is past the posts on this board", code: "not_yet_shown")
    }

    http.empty(204)
  })
}

// ## Listing threads

data ListQuery is http.Query { from: Text = "", limit: PageSize = 50, unread: Bool = false }

data Summary {
  id: PostId,
  title: Text,
  side: Side,
  author: Text,
  posts: Int,
  unread: Int,
  read_to: Bookmark,
}

data ThreadList { threads: List<Summary>, next: Text? }
ThreadList is Json { writes_null = true }

fn list_threads(caller: SignedIn<Text>, request: Request, query: ListQuery) -> ThreadList {
  reader = reader_for(caller)
  database.read(request, state => {
    rows = state.board.threads.all_by(it => it.latest).reversed()
    page = rows.page(query.from, query.limit, (thread_key, thread) => {
      opening = state.board.posts.get(thread_key) else panic("a thread has its first post")
      Post { id, author, .. } = opening.post
      read_to = state.bookmarks.of(reader.id, id)
      unread_count = unread.count(state.board, id, reader, read_to)
      if query.unread and unread_count == 0 { return none }
      posts = reading.count_after(state.board, id, Bookmark {})
      Summary {
        id,
        title: thread.title,
        side: id.side,
        author,
        posts,
        unread: unread_count,
        read_to,
      }
    })

    ThreadList { threads: page.items, next: page.next }
  })
}
