// These tests run both servers, and bits go bad on the ship's disk.
import sim
import server/scenarios { Reply, TestClient, kill, start, wait }
import ./crew {
  carry, column, import_into, log_in, open_thread, request, share, start_shore, with_ship,
}
import ./voyage { noise }

with scenarios

// The bytes that find this place in a file on the disk.
fn spot(file: [u8], at: Int = 1_000) -> List<u8> { file[at..at + 16] }

// Flips a bit in the byte before each spot. Doing that again mends it.
fn flip(spots: [List<u8>]) {
  kill()
  scenarios.main_host().edit_disk(disk => {
    var flipped = 0
    for name in disk.files.keys().filter(name => name.ends_with(".table")) {
      for bytes in spots {
        at = disk.files[name].find_bytes(bytes) else continue
        disk.files[name][at - 1] ^= 1
        flipped += 1
      }
    }

    expect flipped == spots.size
  })

  start([])
}

fn damage(spots: [List<u8>]) {
  sim.allow_panics(1_000)  // That's how the store stops a read of a damaged row.
  wait(9h)                 // By then it has moved the files out of its journal.
  flip(spots)
}

// Takes one bundle ashore, and returns the export's response.
fn send(ship: TestClient, shore: TestClient, options: Str = "") -> Reply {
  exported = ship.post("/bundles/export{options}", "")
  expect exported.status() == 200 and import_into(shore, exported.body).status() == 200
  exported
}

fn reports_damage(exported: Reply) -> Bool { exported.header_text.contains("damaged-files") }

test "a damaged chart stops no post or other file, and arrives once it's mended" {
  with_ship(() => {
    (ship, shore) = (log_in("radio"), start_shore())
    (chart, casts) = (noise(400_000, seed: 1), noise(450_000, seed: 2))
    _ = (share(ship, [chart]), carry(ship, shore))
    damage([spot(chart)])
    _ = (share(ship, [casts]), carry(ship, shore))
    _ = (request(shore, "ship-1"), request(shore, "ship-2"), carry(shore, ship))
    winch = open_thread(ship, "Winch is down")

    exported = send(ship, shore)
    expect exported.header("damaged-files") == "ship-1/1" and exported.header("bytes-left") == "0"
    expect shore.get("/threads/{winch}").status() == 200
    expect shore.get("/posts/ship-2/files/1").bytes() == casts
    early = shore.get("/posts/ship-1/files/1")
    expect early.status() == 409 and early.text_at("error") == "not_arrived"

    _ = carry(shore, ship)
    again = send(ship, shore, "?resend=true&first=ship-1")
    expect again.header("damaged-files") == "ship-1/1" and again.header("first-bytes-left") == "0"

    flip([spot(chart)])
    for _ in 0..3 {
      expect not reports_damage(send(ship, shore))
      _ = carry(shore, ship)
    }

    expect shore.get("/posts/ship-1/files/1").bytes() == chart
  })
}

test "a small file that's damaged stops neither its own post nor the next" {
  with_ship(() => {
    (ship, shore) = (log_in("radio"), start_shore())
    file = noise(40_000)
    _ = (share(ship, [file]), open_thread(ship, "Winch is down"))
    damage([spot(file)])
    exported = send(ship, shore)
    expect column(exported, "bundle.posts", "id") == "ship-1 ship-2"
    expect exported.header("damaged-files") == "ship-1/1" and exported.header("bytes-left") == "0"
  })
}
