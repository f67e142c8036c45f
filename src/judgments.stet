// The evidence: edges between nodes, and what it takes to overrule one.

pub type Weight = Int where it >= 0

pub type Judgment = same(Weight) | different(Weight)

// An edge has no direction. Its ends are numbers of nodes, counted from 0.
pub data Edge { a: Int, b: Int, judgment: Judgment }

// What it costs to overrule the edge.
pub fn Edge.weight(self) -> Weight {
  match @judgment {
    :same(weight) | :different(weight) => weight
  }
}

// An edge that weighs nothing is no evidence, so it says neither "same" nor "different".
pub fn Edge.says_same(self) -> Bool {
  match @judgment {
    :same(weight) => weight > 0
    :different(_) => false
  }
}

pub fn Edge.says_different(self) -> Bool {
  match @judgment {
    :same(_) => false
    :different(weight) => weight > 0
  }
}

pub fn Edge.is_contradicted_by(self, group_of: [Size]) -> Bool {
  if group_of[@a] == group_of[@b] { @says_different() } else { @says_same() }
}

// How much cheaper it is to have the edge's ends together than apart.
pub fn Edge.pull(self) -> Int {
  match @judgment {
    :same(weight) => weight
    :different(weight) => -weight
  }
}
