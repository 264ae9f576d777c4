import tasks
import server/scenarios { TestClient, kill, move_clock, power_loss, start }
import ./crew {
  add_member, carry, log_in, new_thread, open_thread, post_once, reply, send_reply, start_shore,
  with_ship,
}

with scenarios

fn is_stopped(author: TestClient) -> Bool {
  refused = author.post("/threads", new_thread("More"))
  refused.status() == 429 and refused.text_at("error") == "daily_limit"
}

test "only a member's own accepted posts count, and only a new day resets that" {
  with_ship(() => {
    start(["DAILY_POSTS=2"])
    radio = log_in("radio")
    (ann, bob) = (add_member(radio, "ann"), add_member(radio, "bob"))
    (second, third) =
      (ann.with_header("idempotency-key", "second"), ann.with_header("idempotency-key", "third"))
    expect open_thread(ann, "Ice") == "ship-1"
    expect send_reply(ann, "ship-1", " ").status() == 400
    expect reply(second, "ship-1") == "ship-2" and is_stopped(third)
    power_loss()
    start([])
    expect is_stopped(third) and send_reply(ann, "ship-1", "Yes").status() == 429
    expect send_reply(ann, "ship-9", "Yes").status() == 404
    expect send_reply(second, "ship-1", "Yes").status() == 201
      and reply(second, "ship-1") == "ship-2"
    expect open_thread(bob, "Krill") == "ship-3"

    move_clock(14h + 55m)  // The scene began just after 09:00 UTC.
    expect is_stopped(third)
    move_clock(5m)
    expect open_thread(third, "More") == "ship-4" and open_thread(third, "More") == "ship-4"
    move_clock(-1h)
    expect is_stopped(ann)
    move_clock(1h)
    expect reply(ann, "ship-4") == "ship-5" and is_stopped(ann)
  })
}

test "a new login or a new password doesn't reset the count" {
  with_ship(() => {
    start(["DAILY_POSTS=1"])
    radio = log_in("radio")
    _ = open_thread(add_member(radio, "ann"), "Ice")
    expect radio.put("/members/ann/password", `{"password":"ann-password"}`).status() == 204
    ann = log_in("ann")
    expect is_stopped(ann)
    changed = ann.post("/password", `{"password":"ann-password","new_password":"only mine now"}`)
    expect is_stopped(ann.with_login(changed))
  })
}

test "whatever overlaps or fails, a member and an operator each get just their limit" {
  set_time_limit(120s)
  with_ship(() => {
    start(["DAILY_POSTS=2"])
    radio = log_in("radio")
    authors = [radio, add_member(radio, "ann")]
    tries = simulate(() => tasks.map_index(6, i => post_once(authors[i / 3], i)))
    retries = tasks.map_index(6, i => post_once(authors[i / 3], i))
    for i, tried in tries {
      if tried.end is :status(201) { expect retries[i].body == tried.body }
    }

    for own in retries.chunks(3) {
      expect own.map(it => it.status()).sorted() == [201, 201, 429]
    }

    expect radio.get("/link").int_at("written") == 4
  })
}

test "the limit is 200 by default, and the other side's posts aren't limited or counted" {
  with_ship(() => {
    (ship, shore) = (log_in("radio"), start_shore(settings: ["DAILY_POSTS=1"]))
    (aboard, ashore) = (add_member(ship, "ann"), add_member(shore, "ann"))
    for _ in 0..200 { _ = open_thread(aboard, "Ice") }
    expect is_stopped(aboard)

    expect open_thread(shore, "Weather") == "shore-1" and is_stopped(shore)
    expect carry(ship, shore) == 200
    expect open_thread(ashore, "Krill") == "shore-2" and is_stopped(ashore)
  })
}

test "a limit that's out of range stops the start, and leaves the data untouched" {
  with_ship(() => {
    start(["DAILY_POSTS=1000000"])
    _ = open_thread(log_in("radio"), "Ice")
    kill()
    before = scenarios.main_host().edit_disk(disk => copy disk.files)
    for value in ["0", "-1", "1000001", "1.5", "many", ""] {
      refused = scenarios.run_command("DAILY_POSTS={value}")
      expect refused.exit_code == 2 and refused.stderr.contains("DAILY_POSTS")
    }

    expect scenarios.main_host().edit_disk(disk => disk.files == before)
  })
}
