// The operator makes a slip in an export's options.
import json
import random
import server/scenarios
import ./crew { column, log_in, open_thread, send_export, with_ship, write_letters }

with scenarios

test "a limit that's mistyped, or is in the body, is refused and sends nothing" {
  with_ship(() => {
    ship = log_in("radio")
    for _ in 0..60 { write_letters(ship, 19_000) }
    for (name, value) in [("max-bytes", "10000"), ("frist", "ship-1")] {
      refused = ship.post("/bundles/export?{name}={value}", "")
      expect refused.status() == 400 and refused.text_at("message").contains(name)
    }

    expect ship.post("/bundles/export", `{"max_bytes": 10000}`).status() == 400
    expect ship.post("/bundles/export", "max_bytes=10000", :form).status() == 400
    expect ship.get("/link").int_at("to_send") == 60
    expect ship.post("/bundles/export?max_bytes=100000", `{}`).int_at("bundle.posts.size") == 5
  })
}

// Returns the word with one letter changed, dropped or added.
fn mistype(word: Str, edit rng: random.Rng) -> Text {
  at = rng.below(word.size)
  slip = ["-", "X", " ", ";", "é", "\""][rng.below(6)]
  match rng.below(3) {
    0 => word[..at] + slip + word[at + 1..]
    1 => word[..at] + word[at + 1..]
    else => word[..at + 1] + slip + word[at + 1..]
  }
}

test "an export heeds all that it's given, or else is refused and changes nothing" (seed: u64) {
  with_ship(() => {
    var rng = random.new(seed)
    ship = log_in("radio")
    write_letters(ship, 5)
    var options: List<(Str, Str)> = [
      ("max_bytes", "10000"),
      ("resend", "true"),
      ("first", "ship-1"),
      ("requests_only", "false"),
    ]
    rng.shuffle(edit options)
    var given = options[..rng.below(4)].map(((name, value)) => "{name}={value}")
    right = "/bundles/export?{given.join("&")}"

    (name, value) = options[3]
    typo = mistype(name, edit rng)
    ending: Text = if rng.below(2) == 0 { "={value}" } else { "" }
    given.insert(rng.below(given.size + 1), typo.percent_encode() + ending)
    refused = ship.post("/bundles/export?{given.join("&")}", "")
    expect refused.status() == 400 and refused.text_at("field") == typo

    object = json.object().put(name, value).finish()
    for body in [object, `{}` + object, "[{object}]", "{name}={value}", "{value}", "null", "[]"] {
      expect ship.post(right, body).status() == 400
        and ship.post(right, body, :text).status() == 400
    }

    exported = ship.post(right, ["", `{}`, "\{}\n"][rng.below(3)])
    expect exported.int_at("bundle.number") == 1 and exported.int_at("bundle.posts.size") == 1
  })
}

test "an option that's repeated or empty is refused, and requests_only=false goes with first" {
  with_ship(() => {
    ship = log_in("radio")
    _ = open_thread(ship, "Ice")
    for options in ["?max_bytes=30000&max_bytes=40000", "?requests_only="] {
      expect send_export(ship, options).status() == 400
    }

    exported = send_export(ship, "?requests_only=false&first=ship-1")
    expect exported.int_at("bundle.number") == 1 and exported.header("first-bytes-left") == "0"
    expect column(exported, "bundle.posts", "id") == "ship-1"
  })
}
