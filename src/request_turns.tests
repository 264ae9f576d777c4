// The ship wants more files than one bundle can ask for, while it's sending a file of its own.
import server/scenarios
import ./crew { carry, export_from, import_into, log_in, request, start_shore, with_ship }
import ./voyage { noise }

test "a chart's request doesn't wait for 30 photos, even after lost bundles" with scenarios {
  set_time_limit(120s)
  with_ship(() => {
    (ship, shore) = (log_in("radio"), start_shore())
    files = List.filled_by(30, i => noise(60_000, seed: u64(i))) + [noise(400_000, seed: 30)]
    for some_files in files.chunks(5) { _ = crew.share(shore, some_files) }
    survey = noise(5_000_000, seed: 31)
    _ = (
      crew.share(ship, [survey]),
      carry(ship, shore),
      request(shore, "ship-1"),
      carry(shore, ship),
    )
    for i in 0..31 { expect request(ship, "shore-{1 + i / 5}", 1 + i % 5) == 204 }

    lost = each(0, 4)
    for link in 1..=250 {
      lacking = shore.get("/link").int_at("file_bytes_coming")
      out = export_from(ship, "?max_bytes=30000")
      if link > lost { _ = import_into(shore, out) }
      _ = import_into(ship, export_from(shore, "?max_bytes=30000&first=shore-7"))
      if lost < link <= lost + 4 {
        expect lacking - shore.get("/link").int_at("file_bytes_coming") > 18_000
      }

      if link == lost + 4 {
        expect ship.get("/threads/shore-7").int_at("posts.0.files.0.received") > 0
      }
    }

    expect shore.get("/posts/ship-1/files/1").bytes() == survey
    for i, file in files {
      expect ship.get("/posts/shore-{1 + i / 5}/files/{1 + i % 5}").bytes() == file
    }
  })
}
