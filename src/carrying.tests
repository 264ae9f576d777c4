// These tests run both servers, and carry bundles between them.
import json
import tasks
import server/scenarios { anonymous, power_loss, start }
import ./crew {
  add_member, carry, column, export_from, import_into, log_in, mark_read, open_thread, reply,
  send_reply, start_shore, with_ship,
}
import ./sample_bundles { first_bundle }

with scenarios

test "a reply that arrives first can't be read or answered until its question does" {
  with_ship(() => {
    (ship, shore) = (log_in("radio"), start_shore())
    ice = open_thread(ship, "Ice")
    question = export_from(ship)
    answer = reply(ship, ice)
    early = export_from(ship)

    expect import_into(shore, early).body == `{"new":1,"duplicates":0,"appeared":0,"held":1}`
    expect shore.get("/threads").int_at("threads.size") == 0
    expect send_reply(shore, answer, "Yes").status() == 404

    expect import_into(shore, question).body == `{"new":1,"duplicates":0,"appeared":2,"held":0}`
    expect import_into(shore, early).body == `{"new":0,"duplicates":1,"appeared":0,"held":0}`
    _ = reply(shore, answer)
    expect carry(shore, ship) == 1
    expect column(ship.get("/threads/{ice}"), "posts", "id") == "ship-1 ship-2 shore-1"
    (ann, bo) = (add_member(ship, "ann"), add_member(shore, "bo"))
    expect ann.get("/threads/{ice}").body == bo.get("/threads/{ice}").body
  })
}

test "a bundle that's damaged, cut short or this side's own changes nothing" {
  with_ship(() => {
    (ship, shore) = (log_in("radio"), start_shore())
    _ = open_thread(ship, "Ice")
    bundle = export_from(ship)
    for (file, code) in [
      (bundle.replace("Hello", "Jello"), "bad_signature"),
      (copy bundle[..bundle.size - 1], "not_a_bundle"),
      (bundle.replace(`"format":1`, `"format":2`), "bad_signature"),
      (bundle.replace(`"format":1`, `"format":3`), "unknown_format"),
      ("", "not_a_bundle"),
    ] {
      refused = import_into(shore, file)
      expect refused.status() == 400 and refused.contains(code)
    }

    own = import_into(ship, bundle)
    expect own.status() == 409 and own.contains("own_bundle")
    expect not crew.sees_split(ship) and not crew.sees_split(shore)
    expect import_into(shore, bundle).int_at("new") == 1
  })
}

test "a bundle that gains a line ending on the way is still read" {
  with_ship(() => {
    (ship, shore) = (log_in("radio"), start_shore())
    _ = open_thread(ship, "Ice")
    imported = import_into(shore, export_from(ship) + "\r\n")
    expect imported.status() == 200
    expect imported.int_at("new") == 1 and imported.int_at("appeared") == 1
  })
}

test "a bundle that has another voyage's key is refused" {
  with_ship(() => {
    (ship, shore) = (log_in("radio"), start_shore(key: "the-key-of-another-voyage"))
    expect import_into(shore, export_from(ship)).contains("bad_signature")
  })
}

test "only the operator exports and imports" {
  with_ship(() => {
    bundle = export_from(start_shore())
    for (client, status) in [(anonymous(), 401), (add_member(log_in("radio"), "ann"), 403)] {
      expect client.post("/bundles/export", "").status() == status
      expect import_into(client, bundle).status() == status
    }
  })
}

test "the next bundle asks for a gap, and the one after fills it" {
  with_ship(() => {
    (ship, shore) = (log_in("radio"), start_shore())
    ice = open_thread(ship, "Ice")
    _ = export_from(ship)
    _ = reply(ship, ice)
    expect carry(ship, shore) == 0
    expect shore.get("/link").json_at("missing") == `[{"first":1,"last":1}]`

    _ = carry(shore, ship)
    expect ship.get("/link").int_at("to_send") == 1
    expect carry(ship, shore) == 2
    _ = carry(shore, ship)
    expect ship.get("/link").body
      == `{"side":"ship","written":2,"confirmed":2,"to_send":0,"shown":0,"held":0,"missing":[],`
        + `"diverged":false,"file_bytes_to_send":0,"file_bytes_coming":0}`
  })
}

test "an operator who knows that a bundle is lost can resend what isn't confirmed" {
  with_ship(() => {
    (ship, shore) = (log_in("radio"), start_shore())
    ice = open_thread(ship, "Ice")
    _ = (carry(ship, shore), carry(shore, ship))
    _ = reply(ship, ice)
    _ = export_from(ship)
    expect import_into(shore, export_from(ship, "?resend=true")).body
      == `{"new":1,"duplicates":0,"appeared":1,"held":0}`
  })
}

test "an export that's too small for the first post changes nothing, and says what would do" {
  with_ship(() => {
    (ship, shore) = (log_in("radio"), start_shore())
    long = json.object().put("title", "Ice").put("text", "a1".repeat(10_000)).finish()
    expect ship.post("/threads", long).status() == 201
    refused = ship.post("/bundles/export?max_bytes=10000", "")
    expect refused.status() == 409 and refused.text_at("error") == "too_small"
    expect ship.get("/link").int_at("to_send") == 1

    needed = refused.header("bytes-needed")
    bundle = export_from(ship, "?max_bytes={needed}")
    expect "{bundle.size}" == needed and import_into(shore, bundle).int_at("appeared") == 1

    expect ship.post("/bundles/export?max_bytes=10000&resend=true", "").status() == 409
    expect ship.get("/link").int_at("to_send") == 0
    for size in ["9999", "1000001", "", "large"] {
      expect ship.post("/bundles/export?max_bytes={size}", "").status() == 400
    }
  })
}

test "a late arrival is unread, though it sorts before what was read" {
  with_ship(() => {
    (ship, shore) = (log_in("radio"), start_shore())
    ann = add_member(ship, "ann")
    ice = open_thread(ship, "Ice")
    _ = carry(ship, shore)
    _ = reply(add_member(shore, "ann"), ice)  // This is another Ann.
    for _ in 0..3 { _ = reply(ship, ice) }

    // It arrives while she's reading.
    page = ann.get("/threads/{ice}?limit=3")
    _ = carry(shore, ship)
    expect mark_read(ann, ice, page.text_at("bookmark")) == 204

    whole = ann.get("/threads/{ice}")
    expect column(whole, "posts", "id") == "ship-1 ship-2 shore-1 ship-3 ship-4"
    expect column(whole, "posts", "unread") == "false false true false true"
    listed = ann.get("/threads?unread=true")
    expect listed.int_at("threads.0.unread") == 2
    rest = ann.get("/threads/{ice}?after={listed.text_at("threads.0.read_to")}")
    expect column(rest, "posts", "id") == "shore-1 ship-4"
  })
}

test "two imports of one bundle show its post once, and a racing reply never finds it half in" {
  with_ship(() => {
    radio = log_in("radio")
    ice = open_thread(radio, "Ice")
    (first, second, _) = simulate(
      only: [],
      () => tasks.all(
        () => import_into(radio, first_bundle()),
        () => import_into(radio, first_bundle()),
        () => send_reply(radio, ice, "Yes"),
      ),
    )

    expect first.int_at("appeared") + second.int_at("appeared") == 1
    expect radio.post("/bundles/export", "").json_at("bundle.posts.1.held") == "[]"
  })
}

test "posts, imports and exports that overlap lose and repeat nothing" {
  with_ship(() => {
    (ship, shore) = (log_in("radio"), start_shore())
    ice = open_thread(shore, "Ice")
    _ = carry(shore, ship)
    bundles = List.filled_by(2, _ => {
      _ = reply(shore, ice)
      export_from(shore)
    })

    replies = simulate(only: [], () => tasks.map_index(7, i => match i {
      0..=2 => import_into(ship, bundles[i % 2])
      3 | 4 => send_reply(ship, ice, "Yes")
      else => ship.post("/bundles/export", "")
    }))

    expect replies[..3].sum(imported => imported.int_at("new")) == 2
    expect replies[..3].sum(imported => imported.int_at("appeared")) == 2
    for bundle in [replies[5].body, replies[6].body, export_from(ship)] {
      expect import_into(shore, bundle).int_at("duplicates") == 0
    }

    thread = ship.get("/threads/{ice}")
    expect thread.int_at("posts.size") == 5
    for field in ["id", "crossed_with", "unseen_with"] {
      expect column(thread, "posts", field) == column(shore.get("/threads/{ice}"), "posts", field)
    }
  })
}

test "whatever fails during an exchange, the next ones make the boards identical" {
  set_time_limit(120s)
  with_ship(() => {
    (ship, shore) = (log_in("radio"), start_shore())
    ice = open_thread(shore, "Ice")
    question = export_from(shore)
    _ = reply(shore, ice)
    _ = (carry(shore, ship), open_thread(ship, "Krill"))

    (imported, _) = simulate(() => (import_into(ship, question), ship.post("/bundles/export", "")))
    shown = ship.get("/link").int_at("shown")
    expect shown == 2 or (shown == 0 and imported.end is not :status(200))

    for _ in 0..2 { _ = (carry(ship, shore), carry(shore, ship)) }
    power_loss()
    start([])
    for side in [ship, shore] {
      expect column(side.get("/threads"), "threads", "title") == "Ice Krill"
      expect column(side.get("/threads/{ice}"), "posts", "id") == "shore-1 shore-2"
    }
  })
}
