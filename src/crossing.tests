// These tests run both servers, whose members reply without having seen each other's replies.
import json
import server/scenarios { Reply }
import ./crew {
  carry, column, export_from, import_into, log_in, open_thread, reply, start_shore, with_ship,
}

with scenarios

test "replies that passed each other are pointed out on both sides" {
  with_ship(() => {
    (ship, shore) = (log_in("radio"), start_shore())
    (ice, krill) = (open_thread(ship, "Ice"), open_thread(ship, "Krill"))
    _ = carry(ship, shore)
    _ = (reply(ship, ice), reply(ship, krill), reply(shore, ice))
    _ = carry(ship, shore)
    _ = reply(shore, ice)  // The shore has ship-3 by now.
    _ = carry(shore, ship)

    for side in [ship, shore] {
      thread = side.get("/threads/{ice}")
      expect column(thread, "posts", "id") == "ship-1 ship-3 shore-1 shore-2"
      expect column(thread, "posts", "crossed_with") == "[] [shore-1] [ship-3] []"
      expect column(side.get("/threads/{krill}"), "posts", "crossed_with") == "[] []"
    }
  })
}

test "a long list of crossings is cut short, and says so" {
  with_ship(() => {
    (ship, shore) = (log_in("radio"), start_shore())
    ice = open_thread(ship, "Ice")
    _ = (carry(ship, shore), reply(shore, ice))
    for _ in 0..49 { _ = reply(ship, ice) }
    for is_cut in [false, true] {
      _ = (reply(ship, ice), carry(ship, shore))
      thread = shore.get("/threads/{ice}?limit=3")
      expect thread.int_at("posts.2.crossed_with.size") == 50
      expect thread.json_at("posts.2.more_crossed") == "{is_cut}"
    }
  })
}

test "a reply that was being held back had been received, so it's unseen and didn't cross" {
  with_ship(() => {
    (ship, shore) = (log_in("radio"), start_shore())
    ice = open_thread(ship, "Ice")
    _ = carry(ship, shore)
    _ = reply(ship, ice)
    slow = export_from(ship)
    _ = reply(ship, ice)
    _ = (carry(ship, shore), reply(shore, ice), import_into(shore, slow), carry(shore, ship))
    _ = (reply(shore, ice), carry(shore, ship))

    for side in [ship, shore] {
      thread = side.get("/threads/{ice}")
      expect column(thread, "posts", "id") == "ship-1 ship-2 shore-1 ship-3 shore-2"
      expect column(thread, "posts", "crossed_with") == "[] [shore-1] [ship-2] [] []"
      expect column(thread, "posts", "unseen_with") == "[] [] [ship-3] [shore-1] []"
    }
  })
}

// The shore answers ship-1 while it holds this many of the ship's answers. Returns the thread as
// each side shows it after a full exchange.
fn answer_while_holding(count: Int) -> List<Reply> {
  (ship, shore) = (log_in("radio"), start_shore())
  ice = open_thread(ship, "Ice")
  _ = (carry(ship, shore), open_thread(ship, "Krill"), export_from(ship))
  for _ in 0..count { _ = reply(ship, ice) }
  expect carry(ship, shore) == 0
  _ = (reply(shore, ice), carry(shore, ship), carry(ship, shore))
  [ship, shore].map(side => side.get("/threads/{ice}?limit=200"))
}

test "replies that missed each other in the hold are pointed out on both sides" {
  with_ship(() => {
    for thread in answer_while_holding(1) {
      expect column(thread, "posts", "id") == "ship-1 shore-1 ship-3"
      expect column(thread, "posts", "unseen_with") == "[] [ship-3] [shore-1]"
      expect column(thread, "posts", "crossed_with") == "[] [] []"
    }
  })
}

test "a long list of unseen replies is cut short, and says so" {
  with_ship(() => {
    count = each(50, 51)
    first_fifty = List.filled_by(50, i => "ship-{i + 3}")
    for thread in answer_while_holding(count) {
      expect thread.json_at("posts.1.unseen_with") == json.encode(first_fifty)
      expect thread.json_at("posts.1.more_unseen") == "{count == 51}"
      expect thread.json_at("posts.{count + 1}.unseen_with") == `["shore-1"]`
      expect thread.json_at("posts.{count + 1}.more_unseen") == "false"
    }
  })
}
