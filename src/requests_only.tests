// These tests run both servers, on a link that's too short for one of the ship's posts.
import json
import server/scenarios { Reply, TestClient }
import ./crew {
  carry, column, export_from, import_into, log_in, open_thread, start_shore, with_ship,
}

with scenarios

fn write_letters(author: TestClient, count: Int) {
  thread = json.object().put("title", "Log").put("text", "a".repeat(count)).finish()
  expect author.post("/threads", thread).status() == 201
}

fn export(ship: TestClient, options: Str = "") -> Reply {
  ship.post("/bundles/export?max_bytes=10000{options}", "")
}

test "a post that's too long for the link doesn't stop the request for a lost one" {
  with_ship(() => {
    (ship, shore) = (log_in("radio"), start_shore())
    _ = (open_thread(shore, "Ice"), export_from(shore), open_thread(shore, "Krill"))
    expect carry(shore, ship) == 0
    write_letters(ship, 12_000)
    _ = open_thread(ship, "Winch is down")
    refused = export(ship)
    expect refused.status() == 409 and refused.text_at("error") == "too_small"

    asking = export(ship, "&requests_only=true")
    expect asking.status() == 200 and asking.json_at("bundle.posts") == "[]"
    expect asking.header("posts-left") == "2"
    expect import_into(shore, asking.body).status() == 200 and carry(shore, ship) == 2

    expect refused.text_at("message").contains("requests_only=true")
    for other in ["resend=true", "first=ship-1", "first=ship-9"] {
      expect export(ship, "&requests_only=true&{other}").status() == 400
    }

    expect export(ship, "&requests_only=true&resend=false").status() == 200
    expect column(ship.post("/bundles/export", ""), "bundle.posts", "id") == "ship-1 ship-2"
  })
}
