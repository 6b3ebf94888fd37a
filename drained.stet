// How far each list has been drained. A record that's no newer than that can't be shown any more,
// since it or a later one has been already.

import ./slots { Number, Ring }

pub type Drained { numbers: List<Number> = [] }

pub fn Drained.new() -> Drained { Drained {} }

// The number of the last intact record that `remove_first` took from a list, or 0 if there's none.
pub inline fn Drained.up_to(self, ring: Ring) -> Number { @numbers.get(ring) else 0 }

pub inline fn Drained.raise(edit self, ring: Ring, number: Number) {
  claim every other: Ring {
    @up_to(other)
      == if other == ring { max((old self).up_to(ring), number) } else { (old self).up_to(other) }
  }

  if ring >= @numbers.size { @numbers.grow_to(Int(ring) + 1, 0) }
  @numbers[ring] = max(@numbers[ring], number)
}
