import ./state { State }
import ./voyage { new_side, pack, unpack, write }

fn try_export(state: State, room: Room) -> Bundle {
  var trial = copy state
  trial.export(false, room)
}

test "a post goes in just when the whole bundle then fits, to the byte" (is_lost: [Bool; 8]) {
  var ship = new_side(:ship), shore = new_side(:shore)
  for i in 0..12 { _ = write(edit ship, :title("\"é\"".repeat(i + 1))) }
  for lost in is_lost {
    bundle = pack(edit ship, 1)
    if not lost { _ = unpack(edit shore, bundle) }
  }

  _ = unpack(edit ship, pack(edit shore))
  for count in 1..=ship.link.due_count(ship.board, :ship) {
    size = try_export(ship, Room { posts: count }).carried_size()
    expect try_export(ship, Room { bytes: size }).posts.size == count
    if count == 1 {
      expect try_export(ship, Room { bytes: size - 1 }) fails TooSmall { .. }
    } else {
      expect try_export(ship, Room { bytes: size - 1 }).posts.size == count - 1
    }
  }
}

test "even an empty bundle needs its room" {
  ship = new_side(:ship)
  size = try_export(ship, Room {}).carried_size()
  expect try_export(ship, Room { bytes: size }).number == 1
  _ = try_export(ship, Room { bytes: size - 1 }) catch TooSmall(small) {
    expect small.needed == size
    return
  }

  panic("it was too large")
}
