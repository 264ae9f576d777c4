import ./room { Room }
import ./state { Plan }
import ./bare_side { files_of, new_side, noise, pack, unpack, write, write_with_files }

// Returns each piece's post, position and bytes.
fn pieces_in(bundle: Bundle) -> Text {
  bundle.pieces
    .map(piece => {
      "{piece.file.number}.{piece.file.position}:{piece.first}-{piece.span().last}"
    })
    .join(" ")
}

test "files wait for every post, and then go by size, number and position" {
  var ship = new_side(:ship)
  _ = write_with_files(edit ship, [noise(9), noise(5), noise(5)])
  _ = write_with_files(edit ship, [noise(5), noise(2)])
  expect pieces_in(pack(edit ship, 1)) == "" and ship.outbox.due_bytes() == 26
  expect pieces_in(pack(edit ship, 1)) == "2.2:1-2 1.2:1-5 1.3:1-5 2.1:1-5 1.1:1-9"
}

test "files that are put first keep their post's order, and the rest still go by size" {
  var ship = new_side(:ship)
  _ = write_with_files(edit ship, [noise(9), noise(5)])
  chart = write_with_files(edit ship, [noise(7), noise(50_001), noise(2), noise(8)])
  first = files_of(ship, chart)
  expect pieces_in(ship.export(Plan { first })) == "2.1:1-7 2.3:1-2 2.4:1-8 1.2:1-5 1.1:1-9"

  // They're on their way, and nobody has asked for the large one.
  expect pieces_in(ship.export(Plan { first })) == ""
  expect pieces_in(ship.export(Plan { resend: true, first }))
    == "2.1:1-7 2.3:1-2 2.4:1-8 1.2:1-5 1.1:1-9"
}

test "no post waits for a file that's put first" {
  var ship = new_side(:ship)
  chart = write_with_files(edit ship, [noise(50_000)])
  first = files_of(ship, chart)
  for _ in 0..100 { _ = write(edit ship, :title("Winch is down")) }
  var usual = copy ship
  room = each(Room { bytes: 10_000 }, Room { posts: 30, bytes: 10_000 })
  while ship.link.due_count(ship.board, :ship) > 0 {
    expect ship.export(Plan { room, first }) == usual.export(Plan { room })
  }
}

test "requests keep their share beside a file that's put first" {
  var ship = new_side(:ship), shore = new_side(:shore)
  for _ in 0..each(1, 10) {
    _ = write_with_files(edit shore, List.filled(5, noise(20_000)))
  }

  _ = unpack(edit ship, shore.export(Plan { room: Room { bytes: 10_000 } }))
  chart = write_with_files(edit ship, [noise(50_000), noise(20_000)])
  first = files_of(ship, chart)
  var usual = copy ship
  bundle = ship.export(Plan { room: Room { bytes: 10_000 }, first })
  expect bundle.requests == usual.export(Plan { room: Room { bytes: 10_000 } }).requests
  expect bundle.requests != [] and bundle.pieces.map(piece => piece.file) == [first[0]]

  // Base64 may leave three bytes, and each list is counted with one comma too many.
  lists = 2 + bundle.requests.size
  expect 10_000 - 3 - lists <= bundle.carried_size() <= 10_000
}

test "pieces use the room that's left" {
  var ship = new_side(:ship)
  _ = write_with_files(edit ship, [noise(each(1, 2, 3)), noise(20_000)])
  bytes = each(10_000..10_004)
  expect bytes - 4 <= ship.export(Plan { room: Room { bytes } }).carried_size() <= bytes
}

test "pieces of a post that was lost don't get into the next file with its number and size" {
  var ship = new_side(:ship), shore = new_side(:shore), restored = new_side(:ship)
  (lost, kept) = (noise(9_000, seed: 1), noise(9_000, seed: 2))
  _ = (write_with_files(edit ship, [lost]), ship.export(Plan { room: Room { bytes: 10_000 } }))
  _ = unpack(edit shore, pack(edit ship))

  casts = write_with_files(edit restored, [kept])
  expect unpack(edit shore, pack(edit restored)) == 1
  expect shore.download(:ship, shore.board.entry(casts).post.file_ids()[0]) == kept
}

test "a lost post is sent again with just the pieces that were lost" {
  var ship = new_side(:ship), shore = new_side(:shore)
  _ = write_with_files(edit ship, [noise(20_000)])
  bundles = List.filled_by(3, _ => ship.export(Plan { room: Room { bytes: 10_000 } }))
  _ = unpack(edit shore, bundles[1])  // The third is still on its way.
  request = pack(edit shore)
  _ = unpack(edit ship, request)
  again = pack(edit ship)
  expect again.posts.size == 1 and pieces_in(again) == pieces_in(bundles[0])

  // If that's lost too, a repeat of the request brings nothing, and a new one brings the same.
  _ = unpack(edit ship, request)
  expect ship.outbox.due_bytes() == 0
  _ = unpack(edit ship, pack(edit shore))
  third = pack(edit ship)
  expect third.posts == again.posts and third.pieces == again.pieces
  _ = (
    unpack(edit shore, again),
    unpack(edit shore, bundles[2]),
    unpack(edit ship, pack(edit shore)),
  )
  expect ship.outbox.rows.size() == 0
}

test "a resend covers the unconfirmed pieces, and not those of a held post that have arrived" {
  var ship = new_side(:ship), shore = new_side(:shore)
  _ = (
    write_with_files(edit ship, [noise(5)]),
    pack(edit ship),
    write_with_files(edit ship, [noise(6)]),
  )
  _ = (unpack(edit shore, pack(edit ship)), unpack(edit ship, pack(edit shore)))
  _ = write_with_files(edit ship, [noise(7), noise(50_001)])
  expect pieces_in(pack(edit ship)) == "1.1:1-5 3.1:1-7" and pieces_in(pack(edit ship)) == ""
  again = ship.export(Plan { resend: true })
  expect again.posts.size == 3 and pieces_in(again) == "1.1:1-5 3.1:1-7"
}

test "a bundle that's full of posts neither asks for a file nor confirms one" {
  var ship = new_side(:ship), shore = new_side(:shore)
  _ = write_with_files(edit ship, [noise(20_000)])
  _ = unpack(edit shore, ship.export(Plan { room: Room { bytes: 10_000 } }))
  _ = (write(edit shore, :title("Ice")), write(edit shore, :title("Krill")))
  (due, full) = (ship.outbox.due_bytes(), pack(edit shore, 1))
  _ = unpack(edit ship, full)
  expect full.requests == [] and due > 0 and ship.outbox.due_bytes() == due
}

test "a refused import takes in no piece or request" {
  var ship = new_side(:ship), shore = new_side(:shore)
  _ = (
    write_with_files(edit ship, [noise(5)]),
    write_with_files(edit shore, [noise(6)]),
    pack(edit shore),
  )
  _ = unpack(edit ship, pack(edit shore))
  bundle = pack(edit ship)
  untrue = Bundle { ..bundle, receipt: Receipt { ..bundle.receipt, heard_of: 2 } }
  expect unpack(edit shore, untrue) fails :diverged
  expect shore.inbox.rows.size() == 0 and shore.outbox.due_bytes() == 0
  expect unpack(edit shore, bundle) == 1 and shore.outbox.due_bytes() == 6
}

test "a damaged file is due again only once it's asked for, or with a resend" {
  var ship = new_side(:ship), shore = new_side(:shore)
  casts = write_with_files(edit ship, [noise(5), noise(6)])
  damaged = [files_of(ship, casts)[0]]
  bundle = ship.export(Plan { damaged })
  expect pieces_in(bundle) == "1.2:1-6"
  _ = unpack(edit ship, pack(edit shore))  // It doesn't know of the post yet.
  expect ship.outbox.due_bytes() == 0

  _ = (unpack(edit shore, bundle), unpack(edit ship, pack(edit shore)))
  expect ship.outbox.due_bytes() == 5
  expect pieces_in(ship.export(Plan { resend: true, damaged })) == ""
    and ship.outbox.due_bytes() == 0

  // The shore hasn't had that last bundle, and needn't.
  resend = each(false, true)
  if not resend { _ = unpack(edit ship, pack(edit shore)) }
  expect pieces_in(ship.export(Plan { resend })) == "1.1:1-5"
}
