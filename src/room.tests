import ./state { Plan, State }
import ./bare_side { new_side, pack, unpack, write, write_with_files }

fn try_export(state: State, room: Room) -> Bundle {
  var trial = copy state
  trial.export(Plan { room })
}

test "a post goes in just when the whole bundle then fits, to the byte" (is_lost: [Bool; 8]) {
  var ship = new_side(:ship), shore = new_side(:shore)
  for i in 0..12 { _ = write(edit ship, :title("\"é\"".repeat(i + 1))) }
  for lost in is_lost {
    bundle = pack(edit ship, 1)
    if not lost { _ = unpack(edit shore, bundle) }
  }

  _ = unpack(edit ship, pack(edit shore))
  for count in 1..=ship.link.due_count(ship.board, :ship) {
    size = try_export(ship, Room { posts: count }).carried_size()
    expect try_export(ship, Room { bytes: size }).posts.size == count
    if count == 1 {
      expect try_export(ship, Room { bytes: size - 1 }) fails TooSmall { .. }
    } else {
      expect try_export(ship, Room { bytes: size - 1 }).posts.size == count - 1
    }
  }
}

test "even an empty bundle needs its room" {
  ship = new_side(:ship)
  size = try_export(ship, Room {}).carried_size()
  expect try_export(ship, Room { bytes: size }).number == 1
  _ = try_export(ship, Room { bytes: size - 1 }) catch TooSmall(small) {
    expect small.needed == size
    return
  }

  panic("it was too large")
}

fn only_requests(bytes: Int) -> Plan { Plan { room: Room { bytes }, requests_only: true } }

test "a bundle of requests needs only an empty one's room, and may use all that it has" {
  var ship = new_side(:ship), shore = new_side(:shore)
  for _ in 0..20 { _ = write_with_files(edit shore, List.filled(5, [1])) }
  _ = (write(edit shore, :title("Ice")), unpack(edit ship, pack(edit shore, 20)))
  size = ship.link.empty_bundle(ship.board, :ship).carried_size()
  _ = write(edit ship, :title("Winch is down"))

  expect ship.export(only_requests(size - 1)) fails TooSmall { .. }
  expect ship.export(only_requests(size)).number == 1
  expect 9_800 < ship.export(only_requests(10_000)).carried_size() <= 10_000
}
