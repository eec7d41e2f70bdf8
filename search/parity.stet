// Decides which of some switches to flip, given demands that an odd or an even number of a few of
// them be flipped. It's Gaussian elimination, with sets for rows, since there can be very many
// switches and most depend on just one other.

pub type Parity {
  // Whether each switch is flipped, if none of the undecided ones is.
  pub readonly is_flipped: List<Bool>,

  // For each switch, the undecided ones that would flip it too. An undecided one has just itself.
  leaders: List<Set<Size>>,

  // For each undecided switch, those that it leads.
  followers: List<Set<Size>>,
}

pub fn Parity.new(count: Size) -> Parity {
  alone = List.filled_by(count, switch => Set<Size>.of([switch]))
  Parity { is_flipped: List.filled(count, false), leaders: alone, followers: alone }
}

// A demand that clashes with the earlier ones is ignored.
pub fn Parity.demand(edit self, switches: [Size], is_odd: Bool) {
  var undecided = Set<Size>(), is_unmet = is_odd
  for switch in switches {
    for leader in @leaders[switch] { toggle(edit undecided, leader) }
    if @is_flipped[switch] { is_unmet = not is_unmet }
  }

  // One of them has to follow the others from now on.
  leaders = undecided.keys()
  decided = leaders.min_by(leader => @followers[leader].size) else return
  for switch in @followers[decided].keys() {
    if is_unmet { @is_flipped[switch] = not @is_flipped[switch] }
    for leader in leaders {
      toggle(edit @leaders[switch], leader)
      toggle(edit @followers[leader], switch)
    }
  }
}

fn toggle(edit set: Set<Size>, member: Size) {
  if set.has(member) { _ = set.swap_remove(member) } else { set.add(member) }
}
