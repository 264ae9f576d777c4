// Members write posts on the ship's server.
import tasks
import server/scenarios { anonymous, kill, start }
import ./crew { log_in, new_thread, open_thread, post_once, with_ship }

with scenarios

test "posts are numbered in order, across a crash" {
  with_ship(() => {
    radio = log_in("radio")
    expect open_thread(radio, "Ice") == "ship-1"
    kill()
    start([])
    expect open_thread(radio, "Krill") == "ship-2"
  })
}

test "a thread needs a member, a title and a text" {
  with_ship(() => {
    radio = log_in("radio")
    expect anonymous().post("/threads", new_thread("Ice")).status() == 401
    expect radio.post("/threads", new_thread(" ")).status() == 400
    expect radio.post("/threads", new_thread("é".repeat(201))).status() == 400
    expect radio.post("/threads", `{"title":"Ice","text":""}`).status() == 400
    expect open_thread(radio, "é".repeat(200)) == "ship-1"
  })
}

test "whatever fails, an accepted post keeps its id and a retry doesn't post it twice" {
  with_ship(() => {
    radio = log_in("radio")
    replies = simulate(() => tasks.map_index(3, i => post_once(radio, i)))
    ids = tasks.map_index(3, i => post_once(radio, i).text_at("id"))
    for i, reply in replies {
      if reply.end is :status(201) { expect reply.text_at("id") == ids[i] }
    }

    expect ids.sorted() == ["ship-1", "ship-2", "ship-3"]
  })
}
