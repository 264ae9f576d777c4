import tasks
import server/scenarios { TestClient, anonymous, start }
import ./crew { back_up, credentials, export_from, new_thread, open_thread, restore, with_ship }

with scenarios

fn restart_with(name: Str) {
  start(["OPERATOR_NAME={name}", "OPERATOR_PASSWORD={name}-password"])
}

fn new_operator(name: Str) -> TestClient {
  restart_with(name)
  crew.log_in(name)
}

fn shut(by: TestClient, name: Str) -> Int { by.delete("/members/{name}").status() }

fn let_in(by: TestClient, name: Str) -> Int {
  password = json.object().put("password", "{name}-password").finish()
  by.put("/members/{name}/password", password).status()
}

test "the relief shuts out the operator who left, and can let them back in to their old place" {
  with_ship(() => {
    radio = crew.log_in("radio")
    relief = new_operator("relief")
    expect shut(radio, "relief") == 403 and let_in(radio, "relief") == 403
    expect shut(relief, "radio") == 204
    for is_restarted in [false, true] {
      if is_restarted { restart_with("radio") }
      expect radio.get("/link").status() == 401
      expect anonymous().post("/login", credentials("radio")).text_at("error") == "shut_out"
    }

    expect relief.put("/members/radio/password", `{"password":"welcome back"}`).status() == 204
    expect radio.get("/link").status() == 401
    expect anonymous().post("/login", credentials("radio")).status() == 401
    back =
      radio.with_login(anonymous().post("/login", `{"name":"radio","password":"welcome back"}`))
    _ = export_from(back)
    expect shut(back, "relief") == 403
  })
}

test "going back to a backup lets in an operator who was shut out since, with their old token" {
  with_ship(() => {
    radio = crew.log_in("radio")
    relief = new_operator("relief")
    backup = back_up(relief)
    expect shut(relief, "radio") == 204 and radio.get("/link").status() == 401
    restore(relief, backup)
    expect radio.get("/link").status() == 200
  })
}

test "an operator acts on just those who came before, even if one was shut out meanwhile" {
  with_ship(() => {
    names = ["radio", "relief@example.com", "cadet"]
    expect shut(new_operator(names[1]), "radio") == 204
    cadet = new_operator("cadet")
    expect shut(cadet, names[1]) == 204
    for name in names[..2] { expect let_in(cadet, name) == 204 }
    restart_with("radio")

    for place, name in names {
      operator = crew.log_in(name)
      for other_place, other in names {
        status = if other_place < place { 204 } else { 403 }
        expect shut(operator, other) == status and let_in(operator, other) == status
      }
    }
  })
}

test "starting with a member's name doesn't promote them" {
  with_ship(() => {
    radio = crew.log_in("radio")
    _ = crew.add_member(radio, "ann")
    restart_with(each("ann", "Ann"))
    expect crew.log_in("ann").post("/bundles/export", "").status() == 403
    expect shut(radio, "ann") == 204
  })
}

test "a restart warns of the operator's name only if that's no working operator" {
  with_ship(() => {
    expect shut(new_operator("relief"), "radio") == 204
    for (name, is_working) in [("relief", true), ("radio", false)] {
      since = scenarios.checkpoint()
      restart_with(name)
      expect since.was_logged("no working admin") == not is_working
    }
  })
}

test "when operators all shut each other out at once, the newest is left" {
  with_ship(() => {
    names = ["radio", "relief", "cadet"]
    operators = names.map(name => new_operator(name))
    _ = simulate(only: [], () => tasks.map_index(9, i => shut(operators[i / 3], names[i % 3])))
    expect operators.map(operator => operator.get("/link").status()) == [401, 401, 200]
  })
}

test "only the operator adds members, shuts them out and lets them back in" {
  with_ship(() => {
    radio = crew.log_in("radio")
    ann = crew.add_member(radio, "ann")
    reset = `{"password":"ann-password"}`
    expect anonymous().post("/members", credentials("bo")).status() == 401
    expect ann.post("/members", credentials("bo")).status() == 403
    expect ann.delete("/members/radio").status() == 403
    expect ann.put("/members/radio/password", reset).status() == 403
    expect radio.delete("/members/radio").status() == 403
    expect radio.delete("/members/nobody").status() == 404

    expect radio.delete("/members/ann").status() == 204
    expect ann.post("/threads", new_thread("Ice")).status() == 401
    expect radio.post("/members", credentials("ann")).status() == 409

    expect radio.put("/members/ann/password", reset).status() == 204
    expect open_thread(crew.log_in("ann"), "Ice") == "ship-1"
  })
}

test "a member changes their own password" {
  with_ship(() => {
    ann = crew.add_member(crew.log_in("radio"), "ann")
    expect ann.post("/password", `{"password":"a guess","new_password":"only mine now"}`).status()
      == 403
    expect ann.post("/password", `{"password":"ann-password","new_password":"only mine now"}`)
        .status()
      == 200
    expect anonymous().post("/login", credentials("ann")).status() == 401
    expect anonymous().post("/login", `{"name":"ann","password":"only mine now"}`).status() == 200
  })
}

test "a member whose name is an address can be shut out too" {
  with_ship(() => {
    radio = crew.log_in("radio")
    bo = crew.add_member(radio, "bo@example.com")
    expect radio.delete("/members/bo@example.com").status() == 204
    expect bo.post("/threads", new_thread("Ice")).status() == 401
  })
}
