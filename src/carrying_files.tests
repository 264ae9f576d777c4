// These tests run both servers, and carry files between them.
import server/scenarios { TestClient, anonymous, host, wait }
import ./crew {
  add_member, carry, column, export_from, import_into, log_in, open_thread, reply, share,
  start_shore, with_ship,
}
import ./voyage { noise }

with scenarios

// Returns the state of one of a thread's files, and how much of it has been received.
fn progress(member: TestClient, thread: Str, n: Int = 1) -> Text {
  (page, file) = (member.get("/threads/{thread}"), "posts.0.files.{n - 1}")
  "{page.text_at("{file}.state")} {page.int_at("{file}.received")}"
}

// Exports until no file's bytes are left.
fn export_all(operator: TestClient, max_bytes: Int) -> List<Text> {
  var bundles = List<Text>()
  loop {
    exported = operator.post("/bundles/export?max_bytes={max_bytes}", "")
    expect exported.body.size <= max_bytes
    bundles.push(exported.body)
    if exported.header("bytes-left") == "0" { return bundles }
  }
}

test "a small file travels with its post" {
  with_ship(() => {
    (ship, shore) = (log_in("radio"), start_shore())
    casts = share(add_member(ship, "ann"), [copy "abc".bytes])
    _ = (reply(ship, casts), carry(ship, shore))
    for side in [ship, add_member(shore, "bo")] {
      expect progress(side, casts) == "here 3"
      download = side.get("/posts/ship-1/files/1")
      expect download.body == "abc"
      expect download.header("content-disposition").starts_with(`attachment; filename="cast14.csv"`)
      for path in ["ship-1/files/2", "ship-1/files/0", "ship-1/files/6", "ship-3/files/1"] {
        expect side.get("/posts/{path}").status() == 404
      }

      expect anonymous().with_host(side.host).get("/posts/ship-1/files/1").status() == 401
      expect side.get("/threads/{casts}").json_at("posts.1.files") == "[]"
    }
  })
}

test "pieces that arrive before their post, or while it's held, are here once it appears" {
  with_ship(() => {
    (ship, shore) = (log_in("radio"), start_shore())
    _ = open_thread(ship, "Ice")
    slow = export_from(ship)
    file = noise(40_000)
    casts = share(ship, [file])
    for bundle in export_all(ship, 10_000).reversed() {
      expect import_into(shore, bundle).int_at("appeared") == 0
    }

    expect shore.get("/link").int_at("held") == 1
    expect shore.get("/posts/ship-2/files/1").status() == 404
    expect import_into(shore, slow).int_at("appeared") == 2
    expect progress(shore, casts) == "here 40000"
    expect shore.get("/posts/ship-2/files/1").bytes() == file
  })
}

test "a side that goes back to an empty copy gets the post and its file again" {
  with_ship(() => {
    (ship, shore) = (log_in("radio"), start_shore())
    empty = host("shore").edit_disk(disk => copy disk.files)
    file = noise(40_000)
    _ = (share(ship, [file]), carry(ship, shore), carry(shore, ship))
    host("shore").power_loss()
    host("shore").edit_disk(disk => { disk.files = empty })
    host("shore").start()
    wait(1s)
    expect shore.get("/threads/ship-1").status() == 404

    (first, second) = if each(false, true) { (ship, shore) } else { (shore, ship) }
    for _ in 0..3 { _ = (carry(first, second), carry(second, first)) }
    expect shore.get("/posts/ship-1/files/1").bytes() == file
  })
}
