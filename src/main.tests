// Tests of the server as a whole: its start, and every route as each kind of caller.
import server/access_test { Customer }
import server/request_search
import server/scenarios { kill }
import ./crew { add_member, import_into, log_in, mark_read, open_thread, reply, share, with_ship }
import ./sample_bundles { bundle_with_files, first_bundle }

test "the ship's data can't be started as the shore's" with scenarios {
  with_ship(() => {
    kill()
    refused = scenarios.run_command("SIDE=shore")
    expect refused.exit_code == 2 and refused.stderr.contains("belongs to the other side")
  })
}

// Members share the whole board, so the next two tests have only roles to tell apart.
fn set_up_member(name: Str) -> Customer {
  radio = log_in("radio")
  member = add_member(radio, name)
  thread = open_thread(member, "{name}'s thread")
  _ = (reply(member, thread), mark_read(member, thread, "1.0"))
  _ = add_member(radio, "{name}-spare")
  _ = radio.put("/members/{name}-spare/password", `{"password":"a second password"}`)
  _ = (radio.delete("/members/{name}-spare"), import_into(radio, first_bundle()))
  _ = (share(member, [copy name.bytes]), import_into(radio, bundle_with_files()))
  _ = member.post("/posts/shore-2/files/1/request", "")
  Customer { people: [member], staff: [radio], staff_only: ["/members/*", "/bundles/*"] }
}

test "guests see nothing, and members can't do the operator's work" with scenarios {
  set_time_limit(5m)
  access_test.run(with_ship, set_up_member, [
    :shared("/threads/*"),
    :shared("/posts/*"),
    :shared("/link"),
    :shared("/files"),  // Two members who send the same bytes get the same hash.
  ])
}

// The search can't sign a new bundle, so model.tests tries those.
test "no sequence of requests breaks a rule" (seed: request_search.Seed) with scenarios {
  request_search.run(with_ship, seed, set_up_member, except: ["POST /bundles/import"])
}
