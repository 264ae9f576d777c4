// These tests run the ship's real server on a simulated network, disk and clock.
import tasks
import server/access_test { Customer }
import server/request_search
import server/scenarios { kill, power_loss, send_sigterm, set_disk_fault, start, wait }
import ./crew {
  add_member, import_into, log_in, mark_read, open_thread, reply, sees_split, send_reply, share,
  with_ship,
}
import ./sample_bundles { bundle_with_files, first_bundle, first_content, signed }

test "the ship's data can't be started as the shore's" with scenarios {
  with_ship(() => {
    kill()
    refused = scenarios.run_command("SIDE=shore")
    expect refused.exit_code == 2 and refused.stderr.contains("belongs to the other side")
  })
}

test "a signed bundle that can't be true, or disagrees with this side, changes only `diverged`"
    with scenarios {
  with_ship(() => {
    radio = log_in("radio")
    _ = import_into(radio, first_bundle())
    before = ["/link", "/threads/shore-1"].map(path => radio.get(path).body)
    for (part, changed, status, code) in [
      ("shore-1", "ship-1", 400, "not_a_bundle"),
      (`"sent":1`, `"sent":0`, 400, "not_a_bundle"),
      (`"seen":0`, `"seen":1`, 400, "not_a_bundle"),
      (`"title":"Weather"`, `"reply_to":"shore-1"`, 400, "not_a_bundle"),
      (`"wanted":[]`, `"wanted":[{"first":1,"last":1}]`, 400, "not_a_bundle"),
      (`"heard_of":0`, `"heard_of":1`, 409, "diverged"),
      ("Gale", "Calm", 409, "diverged"),
    ] {
      refused = import_into(radio, signed(first_content().replace(part, changed)))
      expect refused.status() == status and refused.text_at("error") == code
      expect sees_split(radio) == (code == "diverged")
    }

    expect ["/link", "/threads/shore-1"].map(path => radio.get(path).body)
      == before.map(body => body.replace(`"diverged":false`, `"diverged":true`))
  })
}

test "two imports of one bundle show its post once, and a racing reply never finds it half in"
    with scenarios {
  with_ship(() => {
    radio = log_in("radio")
    ice = open_thread(radio, "Ice")
    (first, second, _) = simulate(
      only: [],
      () => tasks.all(
        () => import_into(radio, first_bundle()),
        () => import_into(radio, first_bundle()),
        () => send_reply(radio, ice, "Yes"),
      ),
    )

    expect first.int_at("appeared") + second.int_at("appeared") == 1
    expect radio.post("/bundles/export", "").json_at("bundle.posts.1.held") == "[]"
  })
}

// It takes two changes to show all of this bundle's posts.
fn long_bundle() -> Text { signed(first_content(post_count: 1_001)) }

test "the board starts on a disk that filled up during an import, and the next import finishes it"
    with scenarios {
  with_ship(() => {
    radio = log_in("radio")
    set_disk_fault(:error_after(1))
    expect import_into(radio, long_bundle()).end is not :status(200)
    power_loss()
    set_disk_fault(:full)
    start([])
    expect radio.get("/link").int_at("held") == 1
    expect radio.get("/threads").text_at("threads.0.id") == "shore-1000"

    set_disk_fault(:ok)
    wait(1m)
    expect import_into(radio, first_bundle()).int_at("appeared") == 1
  })
}

test "however it stopped, the board can be read after a start on a full disk" with scenarios {
  set_time_limit(120s)
  with_ship(() => {
    radio = log_in("radio")
    ice = open_thread(radio, "Ice")
    set_disk_fault(each(:ok, :full, :error, :error_after(1)))
    _ = import_into(radio, long_bundle())
    match each(0..3) {
      0 => send_sigterm()
      1 => kill()
      else => power_loss()
    }

    set_disk_fault(:full, optional: true)
    start(["OPERATOR_NAME={each("radio", "relief")}"])
    expect radio.get("/threads/{ice}").text_at("title") == "Ice"
  })
}

// This has another post with the number of the one in `first_bundle`.
fn rival_bundle() -> Text { signed(first_content().replace("Gale", "Calm")) }

test "a bundle is refused as diverged even when nothing can be saved" with scenarios {
  with_ship(() => {
    radio = log_in("radio")
    _ = import_into(radio, first_bundle())
    fault: scenarios.DiskFault = each(:full, :error)
    set_disk_fault(fault)
    if fault is :full and each(false, true) {
      power_loss()
      start([])
    }

    for _ in 0..3 {
      refused = import_into(radio, rival_bundle())
      expect refused.status() == 409 and refused.text_at("error") == "diverged"
    }

    expect radio.get("/threads/shore-1").text_at("posts.0.text") == "Gale"
  })
}

test "an import that fails partway leaves a split reported" with scenarios {
  with_ship(() => {
    radio = log_in("radio")
    _ = (import_into(radio, first_bundle()), import_into(radio, rival_bundle()))
    set_disk_fault(:error_after(1))
    expect import_into(radio, signed(first_content(post_count: 1_002))).end is not :status(200)
    expect radio.get("/link").int_at("shown") == 1_001 and sees_split(radio)
  })
}

test "of two rival imports at once, the one that wins doesn't hide the other's refusal"
    with scenarios {
  with_ship(() => {
    radio = log_in("radio")
    if each(false, true) {
      unheard_of = signed(first_content().replace(`"heard_of":0`, `"heard_of":1`))
      expect import_into(radio, unheard_of).status() == 409
    }

    statuses = simulate(only: [], () => {
      tasks.map([first_bundle(), rival_bundle()], file => import_into(radio, file).status())
    })

    expect statuses.sorted() == [200, 409] and sees_split(radio)
  })
}

// Members share the whole board, so the next two tests have only roles to tell apart.
fn set_up_member(name: Str) -> Customer {
  radio = log_in("radio")
  member = add_member(radio, name)
  thread = open_thread(member, "{name}'s thread")
  _ = (reply(member, thread), mark_read(member, thread, "1.0"))
  _ = add_member(radio, "{name}-spare")
  _ = radio.put("/members/{name}-spare/password", `{"password":"a second password"}`)
  _ = (radio.delete("/members/{name}-spare"), import_into(radio, first_bundle()))
  _ = (share(member, [copy name.bytes]), import_into(radio, bundle_with_files()))
  _ = member.post("/posts/shore-2/files/1/request", "")
  Customer { people: [member], staff: [radio], staff_only: ["/members/*", "/bundles/*"] }
}

test "guests see nothing, and members can't do the operator's work" with scenarios {
  set_time_limit(5m)
  access_test.run(with_ship, set_up_member, [
    :shared("/threads/*"),
    :shared("/posts/*"),
    :shared("/link"),
    :shared("/files"),  // Two members who send the same bytes get the same hash.
  ])
}

// The search can't sign a new bundle, so model.tests tries those.
test "no sequence of requests breaks a rule" (seed: request_search.Seed) with scenarios {
  request_search.run(with_ship, seed, set_up_member, except: ["POST /bundles/import"])
}
