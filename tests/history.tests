// A logger whose writes are lost and whose saves are cut short. Unlike a Ledger, it can't say which
// records its array should have, so it's for rules that hold whatever has happened.

import mending { Arena, Field, Layout }
import random
import ./damage { Damage, draw }

// Each payload is a count of the records that were added before it.
pub type History { pub arena: Arena, pub readonly saves: List<Arena>, added: u32 = 0 }

pub fn History.new(edit rng: random.Rng) -> History {
  layout = Layout { lists: 1 + rng.below(2), capacity: 2 + rng.below(8), max_payload: 4 }
  History { arena: Arena.new(layout), saves: [Arena.new(layout)] }
}

// Saves the array, and then makes a few calls.
pub fn History.work(edit self, edit rng: random.Rng) {
  @saves.push(@arena)
  for _ in 0..1 + rng.below(8) {
    list = rng.below(@arena.layout().lists)
    match rng.below(12) {
      0..=2 => _ = @arena.remove_first(list, _ => {})
      3 => @arena.retain(list, _ => rng.below(3) > 0)
      4 => @arena.retain_quarantined((_, _) => rng.below(3) == 0)
      5 => _ = @arena.put_back((_, _) => rng.below(3) > 0)
      else => {
        _ = @arena.append(list, @added.le_bytes()) catch _ { continue }
        @added += 1
      }
    }
  }
}

pub fn History.any_save(self, edit rng: random.Rng) -> Arena { @saves[rng.below(@saves.size)] }

pub fn History.suffer(edit self, edit rng: random.Rng) {
  kind = draw(Damage.all, each => each.history_odds, edit rng)
  kind.inflict(edit @arena, kind.draw_slot(@arena.layout(), edit rng), @saves, edit rng)
}
