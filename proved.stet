// This file is only here for its proofs. It has no "pub module" line, so the package's users can't
// import it.
import ./mending { Arena }

// An Arena assumes nothing about its bytes but their number, so these cover any damage. The claims
// are here, and not on the methods, since there they would cover each caller's visitor too.
pub fn read_list(edit arena: Arena, list: Int) {
  require 0 <= list < arena.layout().lists
  claim terminates
  claim never panics
  claim arena.bodies() == (old arena).bodies()

  arena.each(list, _ => {})
}

pub fn read_quarantine(edit arena: Arena) {
  claim terminates
  claim never panics
  claim arena.bodies() == (old arena).bodies()

  arena.each_quarantined((_, _) => {})
}
