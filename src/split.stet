// Whether members are told that the two sides have diverged.
import server/store

// This keeps counts and not a flag, because an import takes several changes. When it succeeds, it
// mustn't clear a refusal that came after its posts were saved.
pub type Split {
  pub readonly refusals: Size = 0,  // how many imports have been refused as diverged
  pub readonly cleared: Size = 0,  // how many of those came before an import that brought new posts
}

pub Split is store.Tables

pub fn Split.new() -> Split { Split {} }

pub fn Split.is_reported(self) -> Bool { @cleared < @refusals }

pub fn Split.report(edit self) { @refusals += 1 }

// Clears the refusals that there were when `earlier` was read.
pub fn Split.clear(edit self, earlier: Split) { @cleared = max(@cleared, earlier.refusals) }
