import ./bundle { Bundle }
import ./room { Room }
import ./voyage { new_side, noise, pack, share, unpack, write }

// Returns each piece's post, position and bytes.
fn pieces_in(bundle: Bundle) -> Text {
  bundle.pieces
    .map(piece => {
      "{piece.file.number}.{piece.file.position}:{piece.first}-{piece.span().last}"
    })
    .join(" ")
}

test "files wait for every post, and then go by size, number and position" {
  var ship = new_side(:ship)
  _ = (share(edit ship, [noise(9), noise(5), noise(5)]), share(edit ship, [noise(5), noise(2)]))
  expect pieces_in(pack(edit ship, 1)) == "" and ship.outbox.due_bytes() == 26
  expect pieces_in(pack(edit ship, 1)) == "2.2:1-2 1.2:1-5 1.3:1-5 2.1:1-5 1.1:1-9"
}

test "pieces use the room that's left" {
  var ship = new_side(:ship)
  _ = share(edit ship, [noise(each(1, 2, 3)), noise(20_000)])
  bytes = each(10_000..10_004)
  expect bytes - 4 <= ship.export(false, Room { bytes }).carried_size() <= bytes
}

test "pieces of a post that was lost don't get into the next file with its number and size" {
  var ship = new_side(:ship), shore = new_side(:shore), restored = new_side(:ship)
  (lost, kept) = (noise(9_000, seed: 1), noise(9_000, seed: 2))
  _ = (share(edit ship, [lost]), ship.export(false, Room { bytes: 10_000 }))
  _ = unpack(edit shore, pack(edit ship))

  casts = share(edit restored, [kept])
  expect unpack(edit shore, pack(edit restored)) == 1
  expect shore.download(:ship, shore.board.entry(casts).post.file_ids()[0]) == kept
}
