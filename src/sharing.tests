import json
import tasks
import server/scenarios { anonymous, power_loss, set_disk_fault, start, wait }
import ./crew {
  add_member, column, export_from, import_into, log_in, open_thread, post_with, reply, send_file,
  share, start_shore, with_ship,
}

with scenarios

const abc_sha256 = "ba7816bf8f01cfea414140de5dae2223b00361a396177a9cb410ff61f20015ad"

test "an upload needs a member, 1 to 5,000,000 bytes and a plain name" {
  with_ship(() => {
    radio = log_in("radio")
    added = send_file(radio, "abc")
    expect added.status() == 201 and added.text_at("name") == "cast14.csv"
    expect added.int_at("size") == 3 and added.text_at("sha256") == abc_sha256
    expect send_file(anonymous(), "abc").status() == 401
    for (size, status) in [(0, 400), (5_000_000, 201), (5_000_001, 413)] {
      expect send_file(radio, List.filled(size, u8(7))).status() == status
    }

    for name in ["", "../x", `a\b`, "a\nb", "a\u{7f}", "a\u{85}", "é".repeat(101)] {
      expect send_file(radio, "abc", name).status() == 400
    }

    for query in ["", "?name=%ff"] { expect radio.post("/files{query}", "abc").status() == 400 }
    expect send_file(radio, "abc", "é".repeat(100)).text_at("name") == "é".repeat(100)
  })
}

test "a post takes up to five different uploads of its author's, each only once" {
  with_ship(() => {
    radio = log_in("radio")
    ann = add_member(radio, "ann")
    ids = List.filled_by(6, i => send_file(ann, "file {i}", "{i}.txt").text_at("id"))
    others = send_file(radio, "abc").text_at("id")
    for refused in [ids, [ids[0], ids[0]], [ids[0], "unknown"], [others]] {
      expect post_with(ann, refused).status() == 400
    }

    for _ in 0..2 {
      posted = post_with(ann.with_header("idempotency-key", "first"), [ids[0]])
      expect posted.status() == 201 and posted.text_at("id") == "ship-1"
    }

    expect post_with(ann, [ids[0]]).status() == 400
    answer = json.object().put("text", "More").put("files", ids[1..].reversed()).finish()
    expect ann.post("/posts/ship-1/replies", answer).text_at("id") == "ship-2"
    expect column(radio.get("/threads/ship-1"), "posts.1.files", "name")
      == "5.txt 4.txt 3.txt 2.txt 1.txt"
    expect radio.get("/posts/ship-2/files/2").body == "file 4"
  })
}

test "of two posts that race for an upload, one gets it" {
  with_ship(() => {
    radio = log_in("radio")
    id = send_file(radio, "abc").text_at("id")
    statuses = simulate(only: [], () => tasks.map_index(2, _ => post_with(radio, [id]).status()))
    expect statuses.sorted() == [201, 400] and radio.get("/link").int_at("written") == 1
  })
}

test "an upload outlasts the daily limit and a restart, and is discarded after 24 hours" {
  with_ship(() => {
    start(["DAILY_POSTS=1"])
    radio = log_in("radio")
    ids = List.filled_by(3, _ => send_file(radio, "abc").text_at("id"))
    (first, second, third) = (ids[0], ids[1], ids[2])
    expect post_with(radio, [first]).status() == 201
    expect post_with(radio, [first]).status() == 400 and post_with(radio, [second]).status() == 429
    power_loss()
    start([])
    wait(23h + 59m)
    expect post_with(radio, [second]).status() == 201
    wait(2m)
    expect post_with(radio, [third]).status() == 400
    expect radio.get("/posts/ship-1/files/1").body == "abc"
  })
}

test "a bundle is in format 2 just if its posts have files, and can't be passed off as format 1" {
  with_ship(() => {
    (ship, shore) = (log_in("radio"), start_shore())
    _ = (send_file(ship, "abc"), open_thread(ship, "Ice"))
    plain = export_from(ship)
    expect plain.starts_with(`{"format":1,`) and not plain.contains(abc_sha256)

    _ = share(ship, [[1]])
    bundle = export_from(ship)
    expect bundle.starts_with(`{"format":2,`)
    expect import_into(shore, bundle.replace(`"format":2`, `"format":1`)).contains("bad_signature")
    expect import_into(shore, bundle).int_at("new") == 1
  })
}

test "a full disk stops uploads and posts, but not downloads" {
  with_ship(() => {
    ann = add_member(log_in("radio"), "ann")
    _ = share(ann, [copy "abc".bytes])
    power_loss()
    set_disk_fault(:full)
    start([])
    expect send_file(ann, "abc").status() == 507 and post_with(ann, []).status() == 507
    expect ann.get("/posts/ship-1/files/1").body == "abc"
  })
}
