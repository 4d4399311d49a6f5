// One tenant's rules, and the depth that their identifiers have to fit.
import server/store

// The most segments that an identifier may have.
pub type Depth = Int where 1 <= it <= 32

pub type Rulebook {
  pub readonly depth: Depth = 8,
  // Every edit raises this, so one tenant never has two different rulebooks with the same revision.
  pub readonly revision: Int = 0,
}

pub Rulebook is store.Row
pub Rulebook is Equal

pub fn Rulebook.new() -> Rulebook { Rulebook {} }

pub fn Rulebook.set_depth(edit self, depth: Depth) {
  claim @depth == depth and @revision > old @revision

  @depth = depth
  @revision += 1
}
