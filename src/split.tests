// The two sides disagree about what was posted, and members have to be told.
import tasks
import server/scenarios { power_loss, set_disk_fault, start }
import ./crew {
  add_member, back_up, carry, column, export_from, import_into, log_in, open_thread, reply, restore,
  sees_split, send_reply, start_shore, with_ship,
}
import ./sample_bundles { first_bundle, first_content, signed }

with scenarios

test "members are told of a split until an import brings new posts" {
  with_ship(() => {
    (ship, shore) = (log_in("radio"), start_shore())
    bo = add_member(shore, "bo")
    ice = open_thread(ship, "Ice")
    _ = carry(ship, shore)
    older = back_up(ship)
    _ = reply(ship, ice)
    answer = export_from(ship)
    expect import_into(shore, answer).int_at("new") == 1 and not sees_split(bo)
    newer = back_up(ship)

    restore(ship, older)
    expect send_reply(ship, ice, "No").text_at("id") == "ship-2"
    refused = import_into(shore, export_from(ship))
    expect refused.status() == 409 and refused.text_at("error") == "diverged"
    expect sees_split(bo) and not sees_split(ship)

    scenarios.host("shore").power_loss()
    scenarios.host("shore").start()
    scenarios.wait(1s)
    expect sees_split(bo)
    expect import_into(shore, answer).int_at("new") == 0 and sees_split(bo)
    expect reply(bo, ice) == "shore-1" and sees_split(bo)
    expect column(bo.get("/threads/{ice}"), "posts", "text") == "Hello Yes Yes"

    restore(ship, newer)
    expect reply(ship, ice) == "ship-3"
    expect import_into(shore, export_from(ship)).int_at("new") == 1 and not sees_split(bo)
  })
}

test "a signed bundle that can't be true, or disagrees with this side, changes only `diverged`" {
  with_ship(() => {
    radio = log_in("radio")
    _ = import_into(radio, first_bundle())
    before = ["/link", "/threads/shore-1"].map(path => radio.get(path).body)
    for (part, changed, status, code) in [
      ("shore-1", "ship-1", 400, "not_a_bundle"),
      (`"sent":1`, `"sent":0`, 400, "not_a_bundle"),
      (`"seen":0`, `"seen":1`, 400, "not_a_bundle"),
      (`"title":"Weather"`, `"reply_to":"shore-1"`, 400, "not_a_bundle"),
      (`"wanted":[]`, `"wanted":[{"first":1,"last":1}]`, 400, "not_a_bundle"),
      (`"heard_of":0`, `"heard_of":1`, 409, "diverged"),
      ("Gale", "Calm", 409, "diverged"),
    ] {
      refused = import_into(radio, signed(first_content().replace(part, changed)))
      expect refused.status() == status and refused.text_at("error") == code
      expect sees_split(radio) == (code == "diverged")
    }

    expect ["/link", "/threads/shore-1"].map(path => radio.get(path).body)
      == before.map(body => body.replace(`"diverged":false`, `"diverged":true`))
  })
}

// This has another post with the number of the one in `first_bundle`.
fn rival_bundle() -> Text { signed(first_content().replace("Gale", "Calm")) }

test "a bundle is refused as diverged even when nothing can be saved" {
  with_ship(() => {
    radio = log_in("radio")
    _ = import_into(radio, first_bundle())
    fault: scenarios.DiskFault = each(:full, :error)
    set_disk_fault(fault)
    if fault is :full and each(false, true) {
      power_loss()
      start([])
    }

    for _ in 0..3 {
      refused = import_into(radio, rival_bundle())
      expect refused.status() == 409 and refused.text_at("error") == "diverged"
    }

    expect radio.get("/threads/shore-1").text_at("posts.0.text") == "Gale"
  })
}

test "an import that fails partway leaves a split reported" {
  with_ship(() => {
    radio = log_in("radio")
    _ = (import_into(radio, first_bundle()), import_into(radio, rival_bundle()))
    set_disk_fault(:error_after(1))
    expect import_into(radio, signed(first_content(post_count: 1_002))).end is not :status(200)
    expect radio.get("/link").int_at("shown") == 1_001 and sees_split(radio)
  })
}

test "of two rival imports at once, the one that wins doesn't hide the other's refusal" {
  with_ship(() => {
    radio = log_in("radio")
    if each(false, true) {
      unheard_of = signed(first_content().replace(`"heard_of":0`, `"heard_of":1`))
      expect import_into(radio, unheard_of).status() == 409
    }

    statuses = simulate(only: [], () => {
      tasks.map([first_bundle(), rival_bundle()], file => import_into(radio, file).status())
    })

    expect statuses.sorted() == [200, 409] and sees_split(radio)
  })
}
