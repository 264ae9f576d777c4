// These tests run both servers, and the shore's operator sends one post's files first.
import tasks
import server/scenarios { TestClient }
import ./crew {
  add_member, carry, deliver, import_into, log_in, open_thread, progress, request, send_export,
  send_reply, share, start_shore, with_ship,
}
import ./bare_side { noise }

with scenarios

fn photo(n: Int) -> List<u8> { noise(60_000, seed: u64(n)) }

fn chart() -> List<u8> { noise(400_000, seed: 6) }

// shore-1 has five photos, and shore-2 a chart. The ship asks for the files of the `requested`
// posts. Returns the two operators.
fn start_with_chart(requested: [Str] = ["shore-1", "shore-2"]) -> (TestClient, TestClient) {
  (ship, shore) = (log_in("radio"), start_shore())
  _ = (share(shore, List.filled_by(5, i => photo(i + 1))), share(shore, [chart()]))
  _ = (carry(shore, ship), open_thread(ship, "Ice"))
  ann = add_member(ship, "ann")
  for post in requested {
    for n in 1..=received(ann, post).size { expect request(ann, post, n) == 204 }
  }

  _ = carry(ship, shore)
  (ship, shore)
}

// Returns how many bytes have arrived of each of a thread's files.
fn received(member: TestClient, thread: Str) -> List<Int> {
  page = member.get("/threads/{thread}")
  List.filled_by(page.int_at("posts.0.files.size"), i => page.int_at("posts.0.files.{i}.received"))
}

test "a chart that's put first overtakes smaller files, for that one export" {
  with_ship(() => {
    (ship, shore) = start_with_chart()
    expect shore.get("/link").int_at("file_bytes_to_send") == 700_000
    exported = deliver(shore, ship, "?max_bytes=100000&first=shore-2")
    arrived = received(ship, "shore-2")[0]
    expect arrived > 70_000 and received(ship, "shore-1") == [0, 0, 0, 0, 0]
    expect exported.header("first-bytes-left") == "{400_000 - arrived}"
    expect exported.header("bytes-left") == "{700_000 - arrived}"

    headers = deliver(shore, ship, "?max_bytes=100000").header_text
    expect headers.contains("bytes-left") and not headers.contains("first-bytes-left")
    expect progress(ship, "shore-1") == "here 60000" and received(ship, "shore-2") == [arrived]
  })
}

test "the chart takes six bundles, and the other files get the room that it leaves" {
  with_ship(() => {
    (ship, shore) = start_with_chart()
    for count in 1..=6 {
      exported = deliver(shore, ship, "?max_bytes=100000&first=shore-2")
      expect (exported.header("first-bytes-left") == "0") == (count == 6)
    }

    expect ship.get("/posts/shore-2/files/1").bytes() == chart()
    photos = received(ship, "shore-1")
    expect photos[0] > 0 and photos[1..] == [0, 0, 0, 0]

    while deliver(shore, ship, "?max_bytes=100000").header("bytes-left") != "0" {}
    for n in 1..=5 {
      expect ship.get("/posts/shore-1/files/{n}").bytes() == photo(n)
    }
  })
}

test "a post's files go first in its own order, whatever their sizes" {
  with_ship(() => {
    (ship, shore) = (log_in("radio"), start_shore())
    _ = (share(shore, [noise(200_000), photo(2)]), carry(shore, ship))
    _ = (request(ship, "shore-1", 1), request(ship, "shore-1", 2), carry(ship, shore))
    exported = deliver(shore, ship, "?max_bytes=100000&first=shore-1")
    arrived = received(ship, "shore-1")
    expect arrived[0] > 70_000 and arrived[1] == 0
    expect exported.header("first-bytes-left") == "{260_000 - arrived[0]}"
  })
}

test "naming a post with nothing due, or with no files, is an ordinary export" {
  with_ship(() => {
    (ship, shore) = start_with_chart(requested: ["shore-1"])
    post: Text = if each(false, true) { open_thread(shore, "No files") } else { "shore-2" }
    expect deliver(shore, ship, "?max_bytes=100000&first={post}").header("first-bytes-left") == "0"
    expect progress(ship, "shore-2") == "on_request 0" and progress(ship, "shore-1") == "here 60000"
  })
}

test "a lost piece of the chart goes first again with a resend" {
  with_ship(() => {
    (ship, shore) = start_with_chart()
    expect send_export(shore, "?max_bytes=100000&first=shore-2").status() == 200
    _ = deliver(shore, ship, "?max_bytes=100000&first=shore-2&resend=true")
    for _ in 0..5 { _ = deliver(shore, ship, "?max_bytes=100000&first=shore-2") }
    expect ship.get("/posts/shore-2/files/1").bytes() == chart()
  })
}

test "naming anything but one of this side's posts is refused, and changes nothing" {
  with_ship(() => {
    (ship, shore) = start_with_chart()
    expect shore.get("/threads/ship-1").status() == 200
    for post in ["ship-1", "shore-9"] {
      expect send_export(shore, "?max_bytes=100000&first={post}").status() == 404
    }

    for value in ["chart", "", "2", "shore-0", "shore-1,shore-2"] {
      expect send_export(shore, "?max_bytes=100000&first={value}").status() == 400
    }

    expect shore.get("/link").int_at("file_bytes_to_send") == 700_000

    // Nor does it resend, or use up a bundle's number.
    exported = deliver(shore, ship, "?max_bytes=100000")
    link = shore.get("/link").body
    expect exported.int_at("bundle.number") == 2
    expect send_export(shore, "?max_bytes=100000&first=shore-9&resend=true").status() == 404
    expect shore.get("/link").body == link
  })
}

test "a new post goes ahead of the chart, and one that doesn't fit is still too_small" {
  with_ship(() => {
    (ship, shore) = start_with_chart()
    winch = open_thread(shore, "Winch is down")
    expect deliver(shore, ship, "?max_bytes=100000&first=shore-2").header("posts-left") == "0"
    expect ship.get("/threads/{winch}").status() == 200 and received(ship, "shore-2")[0] > 70_000

    _ = send_reply(shore, winch, "a".repeat(20_000))
    statuses = ["shore-2", "shore-9"].map(post => {
      shore.post("/bundles/export?max_bytes=10000&first={post}", "").status()
    })

    expect statuses == [409, 404]
  })
}

test "exports that overlap each put their own post first, and repeat no byte" {
  with_ship(() => {
    (ship, shore) = start_with_chart()
    posts = ["shore-2", "shore-1", "shore-2"]
    exports = tasks.map_index(3, i => send_export(shore, "?max_bytes=100000&first={posts[i]}"))
    expect exports.map(exported => exported.int_at("bundle.pieces.0.file.number")) == [2, 1, 2]
    for exported in exports { expect import_into(ship, exported.body).status() == 200 }
    arrived = (received(ship, "shore-1") + received(ship, "shore-2")).sum()
    expect arrived > 3 * 70_000
    expect shore.get("/link").int_at("file_bytes_to_send") == 700_000 - arrived
  })
}
