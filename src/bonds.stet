// What the evidence between two nodes or groups adds up to.

import ./judgments { Edge }

pub data Bond {
  // How much cheaper it is to have the two together than apart.
  pull: Int = 0,
  // Whether a must_differ edge keeps them apart, whatever the pull.
  is_barred: Bool = false,
}

// The search never parts the ends of a must_be_same edge, so that has no part in a bond.
pub fn bond_of(edge: Edge) -> Bond {
  match edge.judgment {
    :same(weight) => Bond { pull: weight }
    :different(weight) => Bond { pull: -weight }
    :must_differ => Bond { is_barred: true }
    :must_be_same => Bond {}
  }
}

pub fn Bond.add(edit self, other: Bond) {
  @pull += other.pull
  @is_barred = @is_barred or other.is_barred
}

// Whether it's permitted, and cheaper, to put the two together.
pub fn Bond.attracts(self) -> Bool { @pull > 0 and not @is_barred }
