// Members page through threads on the ship's server, and mark them as read.
import server/scenarios { anonymous }
import ./crew { add_member, column, log_in, mark_read, open_thread, reply, send_reply, with_ship }

with scenarios

test "a thread has its replies in order, a page at a time" {
  with_ship(() => {
    radio = log_in("radio")
    ann = add_member(radio, "ann")
    (ice, krill) = (open_thread(radio, "Ice"), open_thread(radio, "Krill"))
    first = reply(ann, ice)
    _ = reply(ann, krill)
    _ = reply(radio, first)

    whole = ann.get("/threads/{ice}")
    expect whole.text_at("title") == "Ice" and whole.json_at("more") == "false"
    expect column(whole, "posts", "id") == "ship-1 ship-3 ship-5"
    expect column(whole, "posts", "reply_to") == "null ship-1 ship-3"
    expect column(whole, "posts", "author") == "radio ann radio"

    page = ann.get("/threads/{ice}?limit=2")
    expect column(page, "posts", "id") == "ship-1 ship-3" and page.json_at("more") == "true"
    rest = ann.get("/threads/{ice}?limit=1&after={page.text_at("bookmark")}")
    expect column(rest, "posts", "id") == "ship-5" and rest.json_at("more") == "false"
  })
}

test "only what's on the board can be read or answered, and only by members" {
  with_ship(() => {
    radio = log_in("radio")
    answer = reply(radio, open_thread(radio, "Ice"))
    for id in ["ship-3", "shore-1", "ship-0", "ship", "moon-1", "ship-99999999999999999999"] {
      expect send_reply(radio, id, "Yes").status() == 404
      expect radio.get("/threads/{id}").status() == 404
    }

    expect radio.get("/threads/{answer}").status() == 404
    expect radio.get("/threads/ship-1?after=nonsense").status() == 400
    expect anonymous().get("/threads/ship-1").status() == 401
  })
}

test "threads are listed by their last post, a page at a time" {
  with_ship(() => {
    radio = log_in("radio")
    expect radio.get("/threads").body == `{"threads":[],"next":null}`
    ids = ["Ice", "Krill", "Whales"].map(title => open_thread(radio, title))
    _ = reply(radio, ids[0])

    page = radio.get("/threads?limit=2")
    expect column(page, "threads", "title") == "Ice Whales"
    expect column(page, "threads", "posts") == "2 1"
    rest = radio.get("/threads?limit=2&from={page.text_at("next")}")
    expect column(rest, "threads", "title") == "Krill" and rest.json_at("next") == "null"
    expect anonymous().get("/threads").status() == 401
  })
}

test "each member has their own unread posts, which leave out what they wrote" {
  with_ship(() => {
    radio = log_in("radio")
    (ann, bo) = (add_member(radio, "ann"), add_member(radio, "bo"))
    ice = open_thread(radio, "Ice")
    _ = (reply(ann, ice), reply(bo, ice), open_thread(ann, "Krill"))
    expect column(ann.get("/threads/{ice}"), "posts", "unread") == "true false true"
    expect column(ann.get("/threads"), "threads", "unread") == "0 2"
    expect column(ann.get("/threads?unread=true"), "threads", "title") == "Ice"

    expect mark_read(ann, ice, ann.get("/threads/{ice}").text_at("bookmark")) == 204
    expect mark_read(ann, ice, "1.0") == 204  // An older page doesn't move it back.
    expect ann.get("/threads?unread=true").int_at("threads.size") == 0
    expect column(bo.get("/threads"), "threads", "unread") == "1 2"

    expect mark_read(ann, ice, "5.0") == 409 and mark_read(ann, ice, "0.1") == 409
    expect mark_read(ann, "ship-2", "1.0") == 404
  })
}
