// The ship wants more files than one bundle can ask for, while it's sending a file of its own.
import random
import ./bundle { Bundle }
import ./room { Room }
import ./state { Plan, State, broken_by }
import ./bare_side { files_of, new_side, noise, pack, unpack, write_with_files }

// The shore posts a small file, and all its bytes are lost but for a few, which leave these gaps.
fn want_file(edit ship: State, edit shore: State, size: Int, gaps: Int = 1) -> FileId {
  outbox = copy shore.outbox
  post = write_with_files(edit shore, [List.filled(size, u8(0))])
  file = files_of(shore, post)[0]
  pieces = List.filled_by(gaps - 1, i => Piece { file, first: 2 * i + 2, bytes: [0] })
  _ = unpack(edit ship, Bundle { ..pack(edit shore), pieces })
  shore.outbox = outbox  // So a file is due just if its request has been heard.
  file
}

// Returns a ship that always has more of its own to send than `ask` has room for.
fn busy_ship() -> State {
  var ship = new_side(:ship)
  _ = write_with_files(edit ship, [noise(10_000)])
  ship
}

// The ship's own pieces are lost, so that it stays busy.
fn ask(edit ship: State) -> Bundle {
  Bundle { ..ship.export(Plan { room: Room { bytes: 10_000 }, resend: true }), pieces: [] }
}

// Nothing that's asked for is ever sent, so no request can be waiting for a file to arrive.
test "each request is heard within a bundle for each file in line, and stays heard" (seed: u64) {
  set_time_limit(120s)
  var rng = random.new(seed), ship = busy_ship(), shore = new_side(:shore)
  var deadlines = Map<FileId, Int>(), heard = Set<FileId>()
  (at_first, at_each_link) = (1 + rng.below(20), rng.below(7))
  for link in 0..at_first + 4 {
    new = List.filled_by(if link == 0 { at_first } else { at_each_link }, _ => {
      want_file(edit ship, edit shore, 200 + rng.below(3), [1, 1, 1, 3, 60][rng.below(5)])
    })

    in_line = deadlines.size + new.size
    for file in new { deadlines[file] = link + in_line - 1 }

    bundle = if rng.below(4) == 0 {
      ship.export(Plan { room: Room { bytes: 1_500 }, requests_only: true })
    } else {
      ask(edit ship)
    }

    _ = unpack(edit shore, bundle)
    for file, deadline in deadlines {
      if shore.outbox.of(file).due.is_empty() {
        expect link < deadline and not heard.has(file)
      } else {
        heard.add(file)
      }

      // Every release takes a file as unwanted if it's left out, and is before the list's last.
      if not bundle.requests.any(made => made.file == file) {
        expect bundle.request_list is :part
          and bundle.requests.last() is some(last)
          and last.file < file
      }
    }
  }
}

test "every request is heard when bundles are lost at regular intervals" {
  var ship = busy_ship(), shore = new_side(:shore)
  (count, period) = (each(6..22), each(2..5))
  for _ in 0..count { _ = want_file(edit ship, edit shore, 200) }
  for _ in 0..3 * count {
    for _ in 1..period { _ = ask(edit ship) }
    _ = unpack(edit shore, ask(edit ship))
  }

  expect shore.outbox.due_bytes() == 200 * count
}

test "files are still confirmed while the smallest is damaged, so resends don't crowd out the rest" {
  var ship = busy_ship(), shore = new_side(:shore)
  damaged = List.filled_by(each(1, 2), _ => want_file(edit ship, edit shore, 200))
  for _ in 0..15 { _ = want_file(edit ship, edit shore, 3_000) }
  for _ in 0..100 {
    _ = unpack(edit shore, ask(edit ship))
    _ = unpack(edit ship, shore.export(Plan {
      room: Room { bytes: 10_000 },
      resend: true,
      damaged,
    }))
  }

  expect ship.inbox.coming_bytes(ship.link.heard_of) == 200 * damaged.size
}

// Gives every file this turn, as a bug might.
fn put_off(edit inbox: Inbox, turn: Count) {
  for id in inbox.rows.all().keys() {
    _ = inbox.rows.update(id, arrival => { arrival.turn = turn })
  }
}

test "a request's turn is never past the end of the line" {
  expect broken_by(state => put_off(edit state.inbox, 1)) is none
  expect broken_by(state => put_off(edit state.inbox, 2))
    == "no request goes further back than the end of the line"
}
