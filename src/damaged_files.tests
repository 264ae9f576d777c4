// These tests run both servers, and bits go bad on the ship's disk.
import random
import sim
import tasks
import server/scenarios { Reply, kill, start, wait }
import ./crew {
  carry, column, deliver, export_all, import_into, log_in, open_thread, request, share, start_shore,
  with_ship,
}
import ./bare_side { noise }

with scenarios

// The bytes that find this place in a file on the disk.
fn spot(file: [u8], at: Int = 1_000) -> List<u8> { file[at..at + 16] }

// Flips a bit in the byte before each spot. Doing that again mends it.
fn flip(spots: [List<u8>]) {
  kill()
  scenarios.main_host().edit_disk(disk => {
    var flipped = 0
    for name in disk.files.keys().filter(name => name.ends_with(".table")) {
      for bytes in spots {
        at = disk.files[name].find_bytes(bytes) else continue
        disk.files[name][at - 1] ^= 1
        flipped += 1
      }
    }

    expect flipped == spots.size
  })

  start([])
}

fn damage(spots: [List<u8>]) {
  sim.allow_panics(1_000)  // That's how the store stops a read of a damaged row.
  wait(9h)                 // By then it has moved the files out of its journal.
  flip(spots)
}

fn reports_damage(exported: Reply) -> Bool { exported.header_text.contains("damaged-files") }

test "a damaged chart stops no post or other file, and arrives once it's mended" {
  with_ship(() => {
    (ship, shore) = (log_in("radio"), start_shore())
    (chart, casts) = (noise(400_000, seed: 1), noise(450_000, seed: 2))
    _ = (share(ship, [chart]), carry(ship, shore))
    damage([spot(chart)])
    _ = (share(ship, [casts]), carry(ship, shore))
    _ = (request(shore, "ship-1"), request(shore, "ship-2"), carry(shore, ship))
    winch = open_thread(ship, "Winch is down")

    exported = deliver(ship, shore)
    expect exported.header("damaged-files") == "ship-1/1" and exported.header("bytes-left") == "0"
    expect shore.get("/threads/{winch}").status() == 200
    expect shore.get("/posts/ship-2/files/1").bytes() == casts
    early = shore.get("/posts/ship-1/files/1")
    expect early.status() == 409 and early.text_at("error") == "not_arrived"

    _ = carry(shore, ship)
    again = deliver(ship, shore, "?resend=true&first=ship-1")
    expect again.header("damaged-files") == "ship-1/1" and again.header("first-bytes-left") == "0"

    flip([spot(chart)])
    for _ in 0..3 {
      expect not reports_damage(deliver(ship, shore))
      _ = carry(shore, ship)
    }

    expect shore.get("/posts/ship-1/files/1").bytes() == chart
  })
}

test "a small file that's damaged stops neither its own post nor the next" {
  with_ship(() => {
    (ship, shore) = (log_in("radio"), start_shore())
    file = noise(40_000)
    _ = (share(ship, [file]), open_thread(ship, "Winch is down"))
    damage([spot(file)])
    exported = deliver(ship, shore)
    expect column(exported, "bundle.posts", "id") == "ship-1 ship-2"
    expect exported.header("damaged-files") == "ship-1/1" and exported.header("bytes-left") == "0"
  })
}

test "the first 20 damaged files are named, and exports that overlap leave them all out" {
  with_ship(() => {
    (ship, shore) = (log_in("radio"), start_shore())
    files = List.filled_by(25, i => noise(9_000, seed: u64(i)))
    for five in files.chunks(5) { _ = share(ship, five) }
    damage(files[..22].map(file => spot(file)))

    exports = tasks.map_index(each(1, 3), _ => deliver(ship, shore))
    expect exports.all(exported => exported.header("bytes-left") == "0")
    named = exports.filter(reports_damage).map(exported => exported.header("damaged-files"))
    expect named.has(List.filled_by(20, i => "ship-{1 + i / 5}/{1 + i % 5}").join(","))
    for n in 3..=5 {
      expect shore.get("/posts/ship-5/files/{n}").bytes() == files[19 + n]
    }
  })
}

test "a damaged file that's asked for at every link takes no room from a larger one" {
  with_ship(() => {
    (ship, shore) = (log_in("radio"), start_shore())
    (photo, casts) = (noise(20_000, seed: 1), noise(26_000, seed: 2))
    _ = share(ship, [photo, casts])
    damage([spot(photo)])
    for _ in 0..4 {
      expect deliver(ship, shore, "?max_bytes=10000").header("damaged-files") == "ship-1/1"
      _ = carry(shore, ship)
    }

    expect shore.get("/posts/ship-1/files/2").bytes() == casts
  })
}

// Returns the files that a run of exports said were damaged. None may be named twice.
fn named_in(exports: [Reply]) -> Set<Text> {
  var named = Set<Text>()
  for exported in exports.filter(reports_damage) {
    for name in exported.header("damaged-files").split(',') {
      expect not named.has(name)
      named.add(name)
    }
  }

  named
}

test "whichever files are damaged, just they are named, and all else arrives" (seed: u64) {
  set_time_limit(120s)
  with_ship(() => {
    var rng = random.new(seed)
    (ship, shore) = (log_in("radio"), start_shore())
    files = List.filled_by(6, i => noise([100, 9_000, 70_000][rng.below(3)], seed: u64(i)))

    // Two spare uploads keep these away from the store's own rows, without which it can't start.
    _ = crew.send_file(ship, noise(20_000, seed: 6))
    for pair in files.chunks(2) { _ = share(ship, pair) }
    _ = crew.send_file(ship, noise(20_000, seed: 7))

    // With `resend`, the first bundle was lost while its files could still be read.
    resend = rng.below(2) == 0
    if resend { _ = crew.export_from(ship) }
    hit = files.filter(_ => rng.below(3) == 0)
    damage(hit.map(file => spot(file, [1, file.size - 16][rng.below(2)])))

    first = if rng.below(2) == 0 { "&first=ship-{1 + rng.below(3)}" } else { "" }
    options = "?max_bytes={[40_000, 1_000_000][rng.below(2)]}{first}"
    var named = Set<Text>()
    for is_requested in [false, true] {
      if is_requested {
        for i in 0..6 { expect request(shore, "ship-{1 + i / 2}", 1 + i % 2) == 204 }
        _ = (carry(shore, ship), open_thread(ship, "Winch is down"))
      }

      exports = export_all(ship, options, resend: resend and not is_requested)
      expect exports.size <= 20 and exports.all(it => it.header("posts-left") == "0")
      for exported in exports { expect import_into(shore, exported.body).status() == 200 }
      named.add_all(named_in(exports))
    }

    // The disk keeps small files together, so one bit may damage several.
    expect shore.get("/link").int_at("shown") == 4
    for i, file in files {
      (post, n) = ("ship-{1 + i / 2}", 1 + i % 2)
      is_readable = ship.get("/posts/{post}/files/{n}").status() == 200
      expect named.has("{post}/{n}") == not is_readable and not (is_readable and hit.has(file))
      download = shore.get("/posts/{post}/files/{n}")
      expect if is_readable { download.bytes() == file } else { download.status() == 409 }
    }
  })
}
