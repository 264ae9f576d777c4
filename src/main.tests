// These tests run the real server on a simulated network, disk and clock.
import json
import tasks
import server/scenarios { Reply, TestClient, anonymous, as_user, kill, start }

const ship_settings: [Str] = [
  "SIDE=ship",
  "OPERATOR_NAME=radio",
  "OPERATOR_PASSWORD=radio-password",
]

fn with_ship(scene: fn()) { scenarios.run(main, settings: ship_settings, scene) }

fn credentials(name: Str) -> Text {
  json.object().put("name", name).put("password", "{name}-password").finish()
}

fn log_in(name: Str) -> TestClient {
  as_user(name).with_login(anonymous().post("/login", credentials(name)))
}

fn new_thread(title: Str) -> Text {
  json.object().put("title", title).put("text", "Hello").finish()
}

// Returns the new thread's id.
fn open_thread(author: TestClient, title: Str) -> Text {
  author.post("/threads", new_thread(title)).text_at("id")
}

test "posts are numbered in order, across a crash" with scenarios {
  with_ship(() => {
    radio = log_in("radio")
    expect open_thread(radio, "Ice") == "ship-1"
    kill()
    start([])
    expect open_thread(radio, "Krill") == "ship-2"
  })
}

test "a thread needs a member, a title and a text" with scenarios {
  with_ship(() => {
    radio = log_in("radio")
    expect anonymous().post("/threads", new_thread("Ice")).status() == 401
    expect radio.post("/threads", new_thread(" ")).status() == 400
    expect radio.post("/threads", new_thread("é".repeat(201))).status() == 400
    expect radio.post("/threads", `{"title":"Ice","text":""}`).status() == 400
    expect open_thread(radio, "é".repeat(200)) == "ship-1"
  })
}

test "the ship's data can't be started as the shore's" with scenarios {
  with_ship(() => {
    kill()
    refused = scenarios.run_command("SIDE=shore")
    expect refused.exit_code == 2 and refused.stderr.contains("belongs to the other side")
  })
}

fn post_once(author: TestClient, i: Int) -> Reply {
  author.with_header("idempotency-key", "key-{i}").post("/threads", new_thread("Ice"))
}

test "whatever fails, an accepted post keeps its id and a retry doesn't post it twice"
    with scenarios {
  with_ship(() => {
    radio = log_in("radio")
    replies = simulate(() => tasks.map_index(3, i => post_once(radio, i)))
    ids = tasks.map_index(3, i => post_once(radio, i).text_at("id"))
    for i, reply in replies {
      if reply.end is :status(201) { expect reply.text_at("id") == ids[i] }
    }

    expect ids.sorted() == ["ship-1", "ship-2", "ship-3"]
  })
}
