// Nobody else can tell what a member has read.
import server/scenarios { TestClient, anonymous, wait }
import server/two_worlds
import ./crew {
  add_member, column, export_from, import_into, log_in, mark_read, open_thread, request, share,
  with_ship,
}
import ./sample_bundles { first_bundle }

with scenarios

test "nobody else can tell what Ann has read, even from a bundle" {
  two_worlds.run(with_ship, worlds => {
    radio = log_in("radio")
    (ann, bo) = (add_member(radio, "ann"), add_member(radio, "bo"))
    ice = open_thread(radio, "Ice")
    _ = worlds.secretly(
      owner: ann,
      outsiders: [bo, radio, anonymous()],
      () => ann.post("/threads/{ice}/read", `{"bookmark":"1.0"}`),
    )

    _ = (import_into(radio, first_bundle()), export_from(radio))
    _ = (bo.get("/threads?unread=true"), bo.get("/threads/{ice}"))
    expect mark_read(bo, ice, "2.0") == 409 and mark_read(bo, ice, "0.0") == 204
  })
}

test "the log shows that Ann marked a thread as read, and not which" {
  with_ship(() => {
    radio = log_in("radio")
    (ann, ice) = (add_member(radio, "ann"), open_thread(radio, "Ice"))
    since = scenarios.checkpoint()
    bookmark = ann.get("/threads/{ice}").text_at("bookmark")
    expect mark_read(ann, ice, bookmark) == 204
    expect column(ann.get("/threads/{ice}"), "posts", "unread") == "false"
    expect since.was_logged("/read")
      and not since.was_logged(ice)
      and not since.was_logged(bookmark)
  })
}

// Returns the words that are logged while someone reads and marks a thread, without times or
// requests' numbers. They're sorted, since each core logs its refusals in a batch, some time later.
fn log_of_reading(reader: TestClient, thread: Str, bookmark: Str) -> Text {
  wait(1m)
  since = scenarios.checkpoint()
  _ = (reader.get("/threads?unread=true"), reader.get("/threads/{thread}?after={bookmark}"))
  _ = (reader.get("/posts/{thread}/files/1"), request(reader, thread))
  retrying = reader.with_header("idempotency-key", "read-{thread}")
  for client in [reader, retrying, retrying] { _ = mark_read(client, thread, bookmark) }
  wait(1m)
  log = since.log_lines().join(" ").replace("audit: ", "")
  words = log.words().filter(word => word.size < 13 or not word[0].is_digit())
  words.sorted().join(" ")
}

test "the log is the same whichever thread is read, even if that's refused" {
  with_ship(() => {
    radio = log_in("radio")
    ann = add_member(radio, "ann")
    (ice, krill) = (share(radio, [[1]]), share(radio, [[2]]))
    if each(false, true) { expect radio.delete("/members/ann").status() == 204 }
    (one, other) = each(("1.0", "2.0"), ("8.0", "9.0"), ("start", "end"))
    logged = log_of_reading(ann, ice, one)
    expect not logged.is_empty() and logged == log_of_reading(ann, krill, other)
  })
}
