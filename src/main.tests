// These tests run the ship's real server on a simulated network, disk and clock.
import codec
import sha256
import tasks
import server/access_test { Customer }
import server/request_search
import server/scenarios {
  TestClient, anonymous, kill, power_loss, send_sigterm, set_disk_fault, start, wait,
}
import server/two_worlds
import ./crew {
  add_member, column, log_in, mark_read, open_thread, reply, sees_split, send_reply, with_ship,
}

test "the ship's data can't be started as the shore's" with scenarios {
  with_ship(() => {
    kill()
    refused = scenarios.run_command("SIDE=shore")
    expect refused.exit_code == 2 and refused.stderr.contains("belongs to the other side")
  })
}

test "nobody else can tell what Ann has read, even from a bundle" with scenarios {
  two_worlds.run(with_ship, worlds => {
    radio = log_in("radio")
    (ann, bo) = (add_member(radio, "ann"), add_member(radio, "bo"))
    ice = open_thread(radio, "Ice")
    _ = worlds.secretly(
      owner: ann,
      outsiders: [bo, radio, anonymous()],
      () => ann.post("/threads/{ice}/read", `{"bookmark":"1.0"}`),
    )

    _ = (crew.import_into(radio, first_bundle()), crew.export_from(radio))
    _ = (bo.get("/threads?unread=true"), bo.get("/threads/{ice}"))
    expect mark_read(bo, ice, "2.0") == 409 and mark_read(bo, ice, "0.0") == 204
  })
}

test "the log shows that Ann marked a thread as read, and not which" with scenarios {
  with_ship(() => {
    radio = log_in("radio")
    (ann, ice) = (add_member(radio, "ann"), open_thread(radio, "Ice"))
    since = scenarios.checkpoint()
    bookmark = ann.get("/threads/{ice}").text_at("bookmark")
    expect mark_read(ann, ice, bookmark) == 204
    expect column(ann.get("/threads/{ice}"), "posts", "unread") == "false"
    expect since.was_logged("/read")
      and not since.was_logged(ice)
      and not since.was_logged(bookmark)
  })
}

// Returns the words that are logged while someone reads and marks a thread, without times or
// requests' numbers. They're sorted, since each core logs its refusals in a batch, some time later.
fn log_of_reading(reader: TestClient, thread: Str, bookmark: Str) -> Text {
  wait(1m)
  since = scenarios.checkpoint()
  _ = (reader.get("/threads?unread=true"), reader.get("/threads/{thread}?after={bookmark}"))
  _ = (reader.get("/posts/{thread}/files/1"), crew.request(reader, thread))
  retrying = reader.with_header("idempotency-key", "read-{thread}")
  for client in [reader, retrying, retrying] { _ = mark_read(client, thread, bookmark) }
  wait(1m)
  log = since.log_lines().join(" ").replace("audit: ", "")
  words = log.words().filter(word => word.size < 13 or not word[0].is_digit())
  words.sorted().join(" ")
}

test "the log is the same whichever thread is read, even if that's refused" with scenarios {
  with_ship(() => {
    radio = log_in("radio")
    ann = add_member(radio, "ann")
    (ice, krill) = (crew.share(radio, [[1]]), crew.share(radio, [[2]]))
    if each(false, true) { expect radio.delete("/members/ann").status() == 204 }
    (one, other) = each(("1.0", "2.0"), ("8.0", "9.0"), ("start", "end"))
    logged = log_of_reading(ann, ice, one)
    expect not logged.is_empty() and logged == log_of_reading(ann, krill, other)
  })
}

// A bundle from the shore in format 1, written out so that a change to the format is noticed.
fn first_bundle() -> Text { signed(first_content()) }

fn first_content(post_count: Int = 1) -> Text {
  posts = List.filled_by(post_count, i => {
    `{"id":"shore-`
      + "{i + 1}"
      + `","seen":0,"held":[],"subject":{"title":"Weather"},`
      + `"author":"bo","written_at":"2027-03-01T08:00:00Z","text":"Gale"}`
  })

  receipt = `{"shown":0,"heard_of":0,"wanted":[],"fingerprint":"","newest_imported":0}`
  `{"from":"shore","number":1,"sent":`
    + "{post_count}"
    + `,"posts":[`
    + posts.join(",")
    + `],"receipt":`
    + receipt
    + `}`
}

fn signed(content: Str, format: Str = "1", prefix: Str = "") -> Text {
  signature = codec.hex(sha256.hmac_bytes(crew.voyage_key, prefix + content))
  `{"format":` + format + `,"signature":"` + signature + `","bundle":` + content + `}`
}

test "a bundle in format 1 is read, and its posts keep their fingerprint" with scenarios {
  with_ship(() => {
    radio = log_in("radio")
    expect crew.import_into(radio, first_bundle()).int_at("appeared") == 1
    expect radio.post("/bundles/export", "").text_at("bundle.receipt.fingerprint")
      == "193de6d899ca25e9"
  })
}

// The bundle after `first_bundle`, in format 2. It has the bytes of the first of its two files.
fn bundle_with_files() -> Text {
  abc = `"size":3,"sha256":"ba7816bf8f01cfea414140de5dae2223b00361a396177a9cb410ff61f20015ad"`
  content = `{"from":"shore","number":2,"sent":2,"posts":[{"id":"shore-2","seen":0,"held":[],`
    + `"subject":{"title":"Casts"},"author":"bo","written_at":"2027-03-01T08:00:00Z","text":"Two",`
    + `"files":[{"name":"a.csv",ABC},{"name":"b.csv","size":50001,"sha256":"00"}]}],`
    + `"receipt":{"shown":0,"heard_of":0,"wanted":[],"fingerprint":"","newest_imported":0},`
    + `"pieces":[{"file":{"number":2,"position":1,ABC},"first":1,"bytes":"YWJj"}],`
    + `"requests":[{"file":{"number":9,"position":1,ABC},"through":3,`
    + `"missing":[{"first":2,"last":3}]}],"request_list":"full"}`
  signed(content.replace("ABC", abc), format: "2", prefix: "format 2 ")
}

test "a bundle in format 2 is read, and its request for a file that isn't here is ignored"
    with scenarios {
  with_ship(() => {
    radio = log_in("radio")
    _ = (crew.import_into(radio, first_bundle()), crew.import_into(radio, bundle_with_files()))
    expect radio.get("/posts/shore-2/files/1").body == "abc"
    expect radio.get("/link").int_at("file_bytes_to_send") == 0
    expect radio.post("/bundles/export", "").text_at("bundle.receipt.fingerprint")
      == "fc7df0863e569ef0"
  })
}

fn with_checkpoint(fingerprint: Str) -> Text {
  checkpoints = `"checkpoints":[{"count":1,"fingerprint":"` + fingerprint + `"}],`
  signed(first_content().replace(`"receipt"`, checkpoints + `"receipt"`))
}

test "a bundle in format 1 may have checkpoints, which have to match" with scenarios {
  with_ship(() => {
    radio = log_in("radio")
    _ = crew.import_into(radio, first_bundle())
    expect crew.import_into(radio, with_checkpoint("193de6d899ca25e9")).int_at("duplicates") == 1
    expect crew.import_into(radio, with_checkpoint("0123456789abcdef")).text_at("error")
      == "diverged"
  })
}

test "a signed bundle that can't be true, or disagrees with this side, changes only `diverged`"
    with scenarios {
  with_ship(() => {
    radio = log_in("radio")
    _ = crew.import_into(radio, first_bundle())
    before = ["/link", "/threads/shore-1"].map(path => radio.get(path).body)
    for (part, changed, status, code) in [
      ("shore-1", "ship-1", 400, "not_a_bundle"),
      (`"sent":1`, `"sent":0`, 400, "not_a_bundle"),
      (`"seen":0`, `"seen":1`, 400, "not_a_bundle"),
      (`"title":"Weather"`, `"reply_to":"shore-1"`, 400, "not_a_bundle"),
      (`"wanted":[]`, `"wanted":[{"first":1,"last":1}]`, 400, "not_a_bundle"),
      (`"heard_of":0`, `"heard_of":1`, 409, "diverged"),
      ("Gale", "Calm", 409, "diverged"),
    ] {
      refused = crew.import_into(radio, signed(first_content().replace(part, changed)))
      expect refused.status() == status and refused.text_at("error") == code
      expect sees_split(radio) == (code == "diverged")
    }

    expect ["/link", "/threads/shore-1"].map(path => radio.get(path).body)
      == before.map(body => body.replace(`"diverged":false`, `"diverged":true`))
  })
}

test "two imports of one bundle show its post once, and a racing reply never finds it half in"
    with scenarios {
  with_ship(() => {
    radio = log_in("radio")
    ice = open_thread(radio, "Ice")
    (first, second, _) = simulate(
      only: [],
      () => tasks.all(
        () => crew.import_into(radio, first_bundle()),
        () => crew.import_into(radio, first_bundle()),
        () => send_reply(radio, ice, "Yes"),
      ),
    )

    expect first.int_at("appeared") + second.int_at("appeared") == 1
    expect radio.post("/bundles/export", "").json_at("bundle.posts.1.held") == "[]"
  })
}

// It takes two changes to show all of this bundle's posts.
fn long_bundle() -> Text { signed(first_content(post_count: 1_001)) }

test "the board starts on a disk that filled up during an import, and the next import finishes it"
    with scenarios {
  with_ship(() => {
    radio = log_in("radio")
    set_disk_fault(:error_after(1))
    expect crew.import_into(radio, long_bundle()).end is not :status(200)
    power_loss()
    set_disk_fault(:full)
    start([])
    expect radio.get("/link").int_at("held") == 1
    expect radio.get("/threads").text_at("threads.0.id") == "shore-1000"

    set_disk_fault(:ok)
    wait(1m)
    expect crew.import_into(radio, first_bundle()).int_at("appeared") == 1
  })
}

test "however it stopped, the board can be read after a start on a full disk" with scenarios {
  set_time_limit(120s)
  with_ship(() => {
    radio = log_in("radio")
    ice = open_thread(radio, "Ice")
    set_disk_fault(each(:ok, :full, :error, :error_after(1)))
    _ = crew.import_into(radio, long_bundle())
    match each(0..3) {
      0 => send_sigterm()
      1 => kill()
      else => power_loss()
    }

    set_disk_fault(:full, optional: true)
    start(["OPERATOR_NAME={each("radio", "relief")}"])
    expect radio.get("/threads/{ice}").text_at("title") == "Ice"
  })
}

// This has another post with the number of the one in `first_bundle`.
fn rival_bundle() -> Text { signed(first_content().replace("Gale", "Calm")) }

test "a bundle is refused as diverged even when nothing can be saved" with scenarios {
  with_ship(() => {
    radio = log_in("radio")
    _ = crew.import_into(radio, first_bundle())
    fault: scenarios.DiskFault = each(:full, :error)
    set_disk_fault(fault)
    if fault is :full and each(false, true) {
      power_loss()
      start([])
    }

    for _ in 0..3 {
      refused = crew.import_into(radio, rival_bundle())
      expect refused.status() == 409 and refused.text_at("error") == "diverged"
    }

    expect radio.get("/threads/shore-1").text_at("posts.0.text") == "Gale"
  })
}

test "an import that fails partway leaves a split reported" with scenarios {
  with_ship(() => {
    radio = log_in("radio")
    _ = (crew.import_into(radio, first_bundle()), crew.import_into(radio, rival_bundle()))
    set_disk_fault(:error_after(1))
    expect crew.import_into(radio, signed(first_content(post_count: 1_002))).end is not :status(200)
    expect radio.get("/link").int_at("shown") == 1_001 and sees_split(radio)
  })
}

test "of two rival imports at once, the one that wins doesn't hide the other's refusal"
    with scenarios {
  with_ship(() => {
    radio = log_in("radio")
    if each(false, true) {
      unheard_of = signed(first_content().replace(`"heard_of":0`, `"heard_of":1`))
      expect crew.import_into(radio, unheard_of).status() == 409
    }

    statuses = simulate(only: [], () => {
      tasks.map([first_bundle(), rival_bundle()], file => crew.import_into(radio, file).status())
    })

    expect statuses.sorted() == [200, 409] and sees_split(radio)
  })
}

// Members share the whole board, so the next two tests have only roles to tell apart.
fn set_up_member(name: Str) -> Customer {
  radio = log_in("radio")
  member = add_member(radio, name)
  thread = open_thread(member, "{name}'s thread")
  _ = (reply(member, thread), mark_read(member, thread, "1.0"))
  _ = add_member(radio, "{name}-spare")
  _ = radio.put("/members/{name}-spare/password", `{"password":"a second password"}`)
  _ = (radio.delete("/members/{name}-spare"), crew.import_into(radio, first_bundle()))
  _ = (crew.share(member, [copy name.bytes]), crew.import_into(radio, bundle_with_files()))
  _ = member.post("/posts/shore-2/files/1/request", "")
  Customer { people: [member], staff: [radio], staff_only: ["/members/*", "/bundles/*"] }
}

test "guests see nothing, and members can't do the operator's work" with scenarios {
  set_time_limit(5m)
  access_test.run(with_ship, set_up_member, [
    :shared("/threads/*"),
    :shared("/posts/*"),
    :shared("/link"),
    :shared("/files"),  // Two members who send the same bytes get the same hash.
  ])
}

// The search can't sign a new bundle, so model.tests tries those.
test "no sequence of requests breaks a rule" (seed: request_search.Seed) with scenarios {
  request_search.run(with_ship, seed, set_up_member, except: ["POST /bundles/import"])
}
