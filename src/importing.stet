// The route that imports a bundle, and shows the posts that were waiting for it.
import error
import json { Json }
import server/http { Staff }
import server/rules
import server/saved_state
import ./bundle { Bundle }
import ./link { Refusal }
import ./seal
import ./split { Split }
import ./state { State, database }

// Other writers wait for each change, so a long hold is released in several.
const release_batch = 1_000

pub data Imported is Json { new: Int, duplicates: Int, appeared: Int, held: Int }

pub fn import_bundle(caller: Staff<Text>, file: http.Body) -> Imported {
  // It releases the hold after it has saved the bundle, and before it answers.
  claim before release_rest() { saved_state.Database.change returned _ }
  claim if succeeds { release_rest returned _ }

  bundle = seal.open(file.bytes)
  (new, appeared, split) = take_in(caller, bundle) catch Refusal(refusal) {
    if refusal is :diverged { report_split() }
    fail explain(refusal)
  }

  later = release_rest()
  if new > 0 and split.is_reported() {
    database.change(rules.no_caller(), (state, tx) => {
      tx.allow_when_full()
      state.split.clear(split)
    })
  }

  Imported {
    new,
    duplicates: bundle.posts.size - new,
    appeared: appeared + later,
    held: database.state().link.held.size(),
  }
}

// Saves the bundle, and returns how many posts were new, how many have appeared so far, and the
// split as it was then.
fn take_in(caller: Staff<Text>, bundle: Bundle) -> (Int, Int, Split) {
  // The change checks this too, but a store that can't save may not run it at all.
  if database.state().refusal(bundle) is some(refusal) { fail refusal }
  database.change(caller, (state, _) => {
    new = state.receive(bundle)
    (new, state.release(release_batch), state.split)
  })
}

fn report_split() {
  database.change(rules.no_caller(), (state, tx) => {
    tx.allow_when_full()
    state.split.report()
  }) catch e {
    Log.line("members may not be told that the sides have diverged: {e}")
  }
}

fn explain(refusal: Refusal) -> error.Error {
  match refusal {
    :own_bundle => error.conflict("this side made that bundle", code: "own_bundle")
    :diverged => error.conflict(
      "the two sides disagree about what was posted, as when one has lost data",
      code: "diverged",
    )
  }
}

// Shows every held post that's ready, and returns how many there were. Main calls this too, in case
// the server stopped partway through an import.
pub fn release_rest() -> Int {
  claim if succeeds { last State.has_ready_post returned false }

  var moved = 0
  while database.state().has_ready_post() {
    moved += database.change(rules.no_caller(), (state, _) => state.release(release_batch))
  }

  moved
}
