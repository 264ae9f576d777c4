// The stored data, and the rules that every change to it has to follow.
import server/saved_state { Tx }
import server/store
import ./board { Board }
import ./post { Side }

pub type State {
  pub side: Side? = none,  // This is set at the first start, before any request.
  pub board: Board = Board.new(),
}

pub State is store.Tables

pub const database = saved_state.Database<State>.new()

pub fn State.here(self) -> Side { @side else panic("main sets the side before it serves") }

pub State is saved_state.Stored {
  keeps_members = true

  fn rules(before: State, after: State, edit tx: Tx) {
    // A new field won't compile until it's listed here.
    State { side, board } = after

    tx.guard_rule("a copy never changes sides", before.side is none or side == before.side)

    posts_stay = board.posts.all_old_rows(before.board.posts, _ => false)
    tx.guard_rule("a post is never changed or removed", posts_stay)
  }
}
