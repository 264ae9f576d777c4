// These tests run both servers, on a link that's too short for one of the ship's posts.
import random
import server/scenarios
import ./crew {
  carry, column, deliver, export_from, import_into, log_in, open_thread, request, send_export,
  share, start_shore, with_ship, write_letters,
}
import ./bare_side { noise }

with scenarios

test "a post that's too long for the link doesn't stop the request for a lost one" {
  with_ship(() => {
    (ship, shore) = (log_in("radio"), start_shore())
    _ = (open_thread(shore, "Ice"), export_from(shore), open_thread(shore, "Krill"))
    expect carry(shore, ship) == 0
    write_letters(ship, 12_000)
    _ = open_thread(ship, "Winch is down")
    refused = send_export(ship, "?max_bytes=10000")
    expect refused.status() == 409 and refused.text_at("error") == "too_small"

    asking = send_export(ship, "?max_bytes=10000&requests_only=true")
    expect asking.status() == 200 and asking.json_at("bundle.posts") == "[]"
    expect asking.header("posts-left") == "2"
    expect import_into(shore, asking.body).status() == 200 and carry(shore, ship) == 2

    expect refused.text_at("message").contains("requests_only=true")
    for other in ["resend=true", "first=ship-1", "first=ship-9"] {
      expect send_export(ship, "?max_bytes=10000&requests_only=true&{other}").status() == 400
    }

    expect send_export(ship, "?max_bytes=10000&requests_only=true&resend=false").status() == 200
    expect column(ship.post("/bundles/export", ""), "bundle.posts", "id") == "ship-1 ship-2"
  })
}

test "500 gaps make even an empty bundle too large, and one of the size that's needed fills them" {
  set_time_limit(120s)
  with_ship(() => {
    (ship, shore) = (log_in("radio"), start_shore(settings: ["DAILY_POSTS=1000"]))
    for number in 1..=1_000 {
      _ = open_thread(shore, "Weather")
      bundle = export_from(shore)
      if number % 2 == 0 { _ = import_into(ship, bundle) }
    }

    expect ship.get("/link").int_at("held") == 500 and open_thread(ship, "Ice") == "ship-1"
    refused = send_export(ship, "?requests_only=true&max_bytes=10000")
    expect refused.status() == 409 and refused.text_at("error") == "too_small"
    expect refused.text_at("message") == "even an empty bundle needs a larger max_bytes"

    needed = refused.header("bytes-needed")
    asking = deliver(ship, shore, "?requests_only=true&max_bytes={needed}")
    expect asking.int_at("bundle.number") == 1 and "{asking.body.size}" == needed
    expect asking.header("posts-left") == "1" and carry(shore, ship) == 1_000
  })
}

test "whatever waits aboard and was lost ashore, the shore's posts and files get through" (
  seed: u64,
) {
  set_time_limit(120s)
  with_ship(() => {
    var rng = random.new(seed)
    (ship, shore) = (log_in("radio"), start_shore())
    for _ in 0..1 + rng.below(4) {
      match rng.below(4) {
        0 => _ = share(ship, [noise(100)])
        1 => _ = export_from(ship)  // It's lost, so the shore will ask for its posts.
        else => write_letters(ship, 1 + rng.below(20_000))
      }
    }

    files = List.filled_by(1 + rng.below(3), i => noise(100, seed: u64(i)))
    for file in files {
      _ = share(shore, [file])
      bundle = export_from(shore)
      if rng.below(2) == 0 { _ = import_into(ship, bundle) }
    }

    chart = share(shore, [noise(50_001)])
    for _ in 0..3 {
      _ = (carry(shore, ship), request(ship, chart))
      before = ship.get("/link")
      asking = send_export(ship, "?max_bytes=10000&requests_only=true")
      expect asking.status() == 200 and import_into(shore, asking.body).status() == 200

      // What's due stays due, and is counted.
      expect asking.json_at("bundle.posts") == "[]" and asking.json_at("bundle.pieces") == "[]"
      expect ship.get("/link").body == before.body
      expect asking.header("posts-left") == before.json_at("to_send")
      expect asking.header("bytes-left") == before.json_at("file_bytes_to_send")
    }

    expect shore.get("/link").int_at("confirmed") == files.size + 1
    for i, file in files + [noise(50_001)] {
      expect ship.get("/posts/shore-{i + 1}/files/1").bytes() == file
    }
  })
}
