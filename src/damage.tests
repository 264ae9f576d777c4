// The scenes with a damaged disk are in damaged_files.tests.
import random
import ./bare_side { files_of, new_side, noise, write_with_files }
import ./room { Room }
import ./state { Plan }

test "the search reaches the last byte of every piece that the export would read" (seed: u64) {
  var rng = random.new(seed), ship = new_side(:ship)
  posts = List.filled_by(3, _ => {
    write_with_files(edit ship, List.filled_by(1 + rng.below(3), _ => noise(1 + rng.below(2_000))))
  })

  for _ in 0..4 {
    plan = Plan {
      room: Room { bytes: 2_000 + rng.below(4_000) },
      resend: rng.below(3) == 0,
      first: posts.get(rng.below(5)).map(post => files_of(ship, post)) else [],
    }

    line = ship.bytes_in_line(plan)
    for piece in ship.export(plan).pieces {
      found = search(line, plan.room.bytes, (file, span) => {
        file == piece.file and span.first <= piece.span().last <= span.last
      })

      expect found == [piece.file]
    }
  }
}
