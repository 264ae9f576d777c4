// These tests run both servers, and carry files between them.
import tasks
import server/scenarios { TestClient, anonymous, host, wait }
import ./crew {
  add_member, back_up, carry, export_all, export_from, import_into, log_in, mark_read, open_thread,
  progress, reply, request, restore, share, start_shore, with_ship,
}
import ./bare_side { noise }

with scenarios

test "a small file travels with its post" {
  with_ship(() => {
    (ship, shore) = (log_in("radio"), start_shore())
    casts = share(add_member(ship, "ann"), [copy "abc".bytes])
    _ = (reply(ship, casts), carry(ship, shore))
    for side in [ship, add_member(shore, "bo")] {
      expect progress(side, casts) == "here 3"
      download = side.get("/posts/ship-1/files/1")
      expect download.body == "abc"
      expect download.header("content-disposition").starts_with(`attachment; filename="cast14.csv"`)
      for path in ["ship-1/files/2", "ship-1/files/0", "ship-1/files/6", "ship-3/files/1"] {
        expect side.get("/posts/{path}").status() == 404
      }

      expect anonymous().with_host(side.host).get("/posts/ship-1/files/1").status() == 401
      expect side.get("/threads/{casts}").json_at("posts.1.files") == "[]"
    }
  })
}

test "pieces that arrive before their post, or while it's held, are here once it appears" {
  with_ship(() => {
    (ship, shore) = (log_in("radio"), start_shore())
    _ = open_thread(ship, "Ice")
    slow = export_from(ship)
    file = noise(40_000)
    casts = share(ship, [file])
    for exported in export_all(ship, "?max_bytes=10000").reversed() {
      expect import_into(shore, exported.body).int_at("appeared") == 0
    }

    expect shore.get("/link").int_at("held") == 1
    expect shore.get("/posts/ship-2/files/1").status() == 404
    expect request(shore, casts) == 404
    expect import_into(shore, slow).int_at("appeared") == 2
    expect progress(shore, casts) == "here 40000"
    expect shore.get("/posts/ship-2/files/1").bytes() == file
  })
}

test "a side that goes back to an empty copy gets the post and its file again" {
  with_ship(() => {
    (ship, shore) = (log_in("radio"), start_shore())
    empty = back_up(shore)
    file = noise(40_000)
    _ = (share(ship, [file]), carry(ship, shore), carry(shore, ship))
    restore(shore, empty)
    expect shore.get("/threads/ship-1").status() == 404

    (first, second) = if each(false, true) { (ship, shore) } else { (shore, ship) }
    for _ in 0..3 { _ = (carry(first, second), carry(second, first)) }
    expect shore.get("/posts/ship-1/files/1").bytes() == file
  })
}

test "a file of over 50,000 bytes waits for a request, which outlasts a lost bundle" {
  with_ship(() => {
    (ship, shore) = (log_in("radio"), start_shore())
    bo = add_member(shore, "bo")
    casts = share(ship, [noise(50_000), noise(50_001)])
    expect request(ship, casts, 2) == 204  // That side has it, so this sends nothing.
    exported = ship.post("/bundles/export", "")
    expect exported.header("bytes-left") == "0"
    _ = (import_into(shore, exported.body), carry(shore, ship), carry(ship, shore))
    expect progress(bo, casts, 1) == "here 50000" and progress(bo, casts, 2) == "on_request 0"
    early = bo.get("/posts/ship-1/files/2")
    expect early.status() == 409 and early.text_at("error") == "not_arrived"

    expect mark_read(bo, casts, "1.0") == 204
    expect [1, 2, 2, 3].map(n => request(bo, casts, n)) == [204, 204, 204, 404]
    expect request(anonymous().with_host("shore"), casts, 2) == 401
    expect progress(bo, casts, 2) == "coming 0"
    expect bo.get("/link").int_at("file_bytes_coming") == 50_001
    _ = (export_from(shore), carry(shore, ship))
    expect ship.get("/link").int_at("file_bytes_to_send") == 50_001
    expect import_into(shore, export_from(ship)).int_at("new") == 0
    expect progress(bo, casts, 2) == "here 50001"
    expect bo.get("/threads?unread=true").int_at("threads.size") == 0
  })
}

test "two files with the same bytes are requested and carried separately" {
  with_ship(() => {
    (ship, shore) = (log_in("radio"), start_shore())
    (bo, file) = (add_member(shore, "bo"), noise(60_000))
    _ = (share(ship, [file, file]), carry(ship, shore))
    expect request(bo, "ship-1", 2) == 204
    for _ in 0..3 { _ = (carry(shore, ship), carry(ship, shore)) }
    expect bo.get("/posts/ship-1/files/2").bytes() == file
    expect progress(bo, "ship-1", 1) == "on_request 0"
    expect bo.get("/posts/ship-1/files/1").status() == 409
  })
}

test "a member's file still travels after they're shut out" {
  with_ship(() => {
    (ship, shore) = (log_in("radio"), start_shore())
    file = noise(40_000)
    _ = share(add_member(ship, "ann"), [file])
    expect ship.delete("/members/ann").status() == 204
    expect ship.get("/link").int_at("file_bytes_to_send") == 40_000
    expect carry(ship, shore) == 1 and shore.get("/posts/ship-1/files/1").bytes() == file
  })
}

// Returns the bytes of ship-1's large file, once the shore's request for it has reached the ship.
fn request_large_file(ship: TestClient, shore: TestClient) -> List<u8> {
  file = noise(1_500_000)
  _ = (share(ship, [file]), carry(ship, shore), request(shore, "ship-1"), carry(shore, ship))
  file
}

test "a new post and its small file overtake a large one, whose pieces may come in any order" {
  with_ship(() => {
    (ship, shore) = (log_in("radio"), start_shore())
    file = request_large_file(ship, shore)
    first = export_from(ship, "?max_bytes=100000")
    winch = share(ship, [noise(10_000)])
    var bundles = [first] + export_all(ship, "?max_bytes=100000").map(it => it.body)
    expect bundles[0].size <= 100_000 and bundles.sum(bundle => bundle.size) <= 2_300_000
    expect import_into(shore, bundles.remove(1)).int_at("appeared") == 1
    expect progress(shore, winch) == "here 10000"

    for at, bundle in bundles.reversed() {
      for _ in 0..2 { expect import_into(shore, bundle).int_at("new") == 0 }
      if at == bundles.size / 2 {
        host("shore").power_loss()
        host("shore").start()
        wait(1s)
      }
    }

    expect progress(shore, "ship-1") == "here 1500000"
    expect shore.get("/posts/ship-1/files/1").bytes() == file
  })
}

test "only the lost pieces of a large file are sent again" {
  with_ship(() => {
    (ship, shore) = (log_in("radio"), start_shore())
    file = request_large_file(ship, shore)
    bundles = export_all(ship, "?max_bytes=100000").map(it => it.body)
    for at, bundle in bundles {
      if at != 2 and at != bundles.size - 1 { _ = import_into(shore, bundle) }
    }

    lacking = shore.get("/link").int_at("file_bytes_coming")
    expect progress(shore, "ship-1") == "coming {1_500_000 - lacking}"
    expect shore.get("/posts/ship-1/files/1").status() == 409
    _ = (carry(ship, shore), carry(shore, ship))
    expect ship.get("/link").int_at("file_bytes_to_send") == lacking and 0 < lacking <= 200_000
    _ = carry(ship, shore)
    expect shore.get("/posts/ship-1/files/1").bytes() == file
  })
}

test "a chart's request doesn't wait for 30 photos, even after lost bundles" {
  set_time_limit(120s)
  with_ship(() => {
    (ship, shore) = (log_in("radio"), start_shore())
    files = List.filled_by(30, i => noise(60_000, seed: u64(i))) + [noise(400_000, seed: 30)]
    for some_files in files.chunks(5) { _ = share(shore, some_files) }
    survey = noise(5_000_000, seed: 31)
    _ = (share(ship, [survey]), carry(ship, shore), request(shore, "ship-1"), carry(shore, ship))
    for i in 0..31 { expect request(ship, "shore-{1 + i / 5}", 1 + i % 5) == 204 }

    lost = each(0, 4)
    for link in 1..=250 {
      lacking = shore.get("/link").int_at("file_bytes_coming")
      out = export_from(ship, "?max_bytes=30000")
      if link > lost { _ = import_into(shore, out) }
      _ = import_into(ship, export_from(shore, "?max_bytes=30000&first=shore-7"))
      if lost < link <= lost + 4 {
        expect lacking - shore.get("/link").int_at("file_bytes_coming") > 18_000
      }

      if link == lost + 4 {
        expect ship.get("/threads/shore-7").int_at("posts.0.files.0.received") > 0
      }
    }

    expect shore.get("/posts/ship-1/files/1").bytes() == survey
    for i, file in files {
      expect ship.get("/posts/shore-{1 + i / 5}/files/{1 + i % 5}").bytes() == file
    }
  })
}

test "no response or bundle tells who requested a file, and the log doesn't tell which" {
  with_ship(() => {
    (ship, shore) = (log_in("radio"), start_shore())
    members = [add_member(shore, "ann"), add_member(shore, "bo")]
    _ = (share(ship, [noise(50_001)]), carry(ship, shore))
    backup = back_up(shore)
    outcomes = members.map(member => {
      restore(shore, backup)
      expect request(member, "ship-1") == 204
      (shore.get("/threads/ship-1").body, shore.get("/link").body, export_from(shore))
    })

    expect outcomes[0] == outcomes[1]
    since = scenarios.checkpoint()
    _ = request(ship, "ship-1")
    expect since.was_logged("/request") and not since.was_logged("ship-1")
  })
}

test "whatever fails while overlapping pieces arrive, a download is exact or refused" {
  set_time_limit(120s)
  with_ship(() => {
    (ship, shore) = (log_in("radio"), start_shore())
    (theirs, ours) = (noise(9_000, seed: 1), noise(100, seed: 2))
    _ = (share(shore, [theirs]), share(ship, [ours]))
    bundles = export_all(shore, "?max_bytes=10000").map(it => it.body)
      + [export_from(shore, "?resend=true&max_bytes=11000")]
    replies = simulate(() => tasks.map_index(5, i => match i {
      0..=2 => import_into(ship, bundles[i])
      3 => ship.post("/bundles/export", "")
      else => ship.get("/posts/shore-1/files/1")
    }))

    expect replies[4].end is not :status(200) or replies[4].bytes() == theirs
    for _ in 0..2 { _ = (carry(ship, shore), carry(shore, ship)) }
    expect ship.get("/posts/shore-1/files/1").bytes() == theirs
    expect shore.get("/posts/ship-1/files/1").bytes() == ours
  })
}
