// The operator makes a slip in an export's options.
import server/scenarios
import ./crew { log_in, with_ship, write_letters }

with scenarios

test "a limit that's mistyped, or is in the body, is refused and sends nothing" {
  with_ship(() => {
    ship = log_in("radio")
    for _ in 0..60 { write_letters(ship, 19_000) }
    for (name, value) in [("max-bytes", "10000"), ("frist", "ship-1")] {
      refused = ship.post("/bundles/export?{name}={value}", "")
      expect refused.status() == 400 and refused.text_at("message").contains(name)
    }

    expect ship.post("/bundles/export", `{"max_bytes": 10000}`).status() == 400
    expect ship.post("/bundles/export", "max_bytes=10000", :form).status() == 400
    expect ship.get("/link").int_at("to_send") == 60
    expect ship.post("/bundles/export?max_bytes=100000", `{}`).int_at("bundle.posts.size") == 5
  })
}
