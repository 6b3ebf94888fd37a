// A logger whose writes are lost and whose saves are cut short. Unlike a Ledger, it can't say which
// records its array should have, so it's for rules that hold whatever has happened.

import mending { Arena, Layout }
import random
import ./calls { Call, draw }
import ./damage { Damage }
import ./helpers { places, reopened_from_old_format }
import ./slot_bytes { number_in }

// Which column it draws from, in the tables of calls.tests and damage.tests.
type Mix = usual | put_back

// Each payload is a count of the records that were added before it. `taken` has the last intact
// number that was taken from the front of each list, and `unplaced` has those of an old array's
// quarantine.
pub type History {
  pub arena: Arena,
  pub readonly taken: Map<Int, u64> = Map(),
  pub readonly unplaced: List<u64> = [],
  mix: Mix,
  saves: List<Arena> = [],
  added: u32 = 0,
}

pub fn History.new(edit rng: random.Rng) -> History {
  layout = Layout { lists: 1 + rng.below(2), capacity: 2 + rng.below(8), max_payload: 4 }
  History { arena: Arena.new(layout), mix: :usual, saves: [Arena.new(layout)] }
}

// Its damage spares the marks, so that the array always agrees with `taken` and `unplaced`.
pub fn History.for_put_back(edit rng: random.Rng) -> History {
  layout = Layout { lists: 1 + rng.below(3), capacity: 2 + rng.below(14), max_payload: 4 }
  History { arena: Arena.new(layout), mix: :put_back }
}

pub fn History.save(edit self) { @saves.push(@arena) }

pub fn History.any_save(self, edit rng: random.Rng) -> Arena { @saves[rng.below(@saves.size)] }

// Goes on with the mended array as the old format would have saved it, and forgets the other saves.
pub fn History.convert(edit self) {
  _ = @arena.mend()
  var arena = reopened_from_old_format(@arena)
  unplaced = places(edit arena)[arena.layout().lists].map(slot => number_in(arena, slot))
  self = History { arena, unplaced, mix: @mix, added: @added }
}

// Saves the array, and then makes a few calls.
pub fn History.work(edit self, edit rng: random.Rng) {
  @save()
  for _ in 0..1 + rng.below(8) { @make_call(edit rng) }
}

pub fn History.make_call(edit self, edit rng: random.Rng) {
  list = rng.below(@arena.layout().lists)
  match draw(Call.all, call => @mix.pick(call.usual_odds, call.put_back_odds), edit rng) {
    :remove_first => @remove_first(list)
    :retain => @arena.retain(list, _ => rng.below(3) > 0)
    :patrol => _ = @arena.patrol(3)
    :retain_quarantined => {
      one_in = @mix.pick(usual: 3, put_back: 2)
      @arena.retain_quarantined((_, _) => rng.below(one_in) == 0)
    }
    :put_back => _ = @arena.put_back((_, _) => rng.below(3) > 0)
    :append => {
      _ = @arena.append(list, @added.le_bytes()) catch :full { return }
      @added += 1
    }
  }
}

fn History.remove_first(edit self, list: Int) {
  before = copy @arena
  _ = @arena.remove_first(list, record => if record.payload is :intact(_) {
    @taken[list] = number_in(before, record.slot)
  })
}

pub fn History.suffer(edit self, edit rng: random.Rng) {
  damage = draw(Damage.all, kind => @mix.pick(kind.usual_odds, kind.put_back_odds), edit rng)
  damage.inflict(edit @arena, damage.draw_slot(@arena.layout(), edit rng), @saves, edit rng)
}

fn Mix.pick(self, usual: Int, put_back: Int) -> Int {
  match self {
    :usual => usual
    :put_back => put_back
  }
}
