// As a season begins, people carry the eels of dry and flooded ponds to sound ones.
import ./pond { Pond }

// A pond that isn't sound, and lost some eels as its season began.
spec fn has_lost_eels(one: Pond) -> Bool {
  one.condition != :sound and one.carried_out < one.leftover
}

// A sound pond that had room for more eels after the carrying.
spec fn could_take_more(one: Pond) -> Bool {
  one.condition == :sound and one.leftover + one.carried_in < 10
}

// Every eel that's carried out of one pond is carried into another.
pub spec fn drops_none(ponds: [Pond]) -> Bool {
  ponds.sum(one => Int(one.carried_in)) == ponds.sum(one => Int(one.carried_out))
}

// No eel dies or is washed out while a sound pond has room for it.
pub spec fn saves_all_that_fit(ponds: [Pond]) -> Bool {
  every from in ponds {
    every to in ponds { not (has_lost_eels(from) and could_take_more(to)) }
  }
}

// A pond is only given eels once the sound ones before it are full, and only gives any once the dry
// and flooded ones before it have given all of theirs.
pub spec fn goes_in_order(ponds: [Pond]) -> Bool {
  every i, one in ponds {
    every earlier in 0..i {
      (one.carried_in == 0 or not could_take_more(ponds[earlier]))
        and (one.carried_out == 0 or not has_lost_eels(ponds[earlier]))
    }
  }
}

// `ponds` are in reading order, and no eel has been carried yet. A pond never takes more than it
// can hold, so the rest go on to the next sound one, or stay where they are and are lost.
pub fn carry(edit ponds: List<Pond>) {
  require ponds.all(one => one.carried_in == 0 and one.carried_out == 0 and one.eels == one.kept())
  claim drops_none(ponds) and saves_all_that_fit(ponds) and goes_in_order(ponds)
  claim ponds.size == (old ponds).size and every i, one in ponds {
    one.cell == (old ponds)[i].cell
      and one.condition == (old ponds)[i].condition
      and one.leftover == (old ponds)[i].leftover
      and one.eels == one.kept()
  }

  // With fewer than two ponds, everything is as it would be with no carrying.
  claim if ponds.size < 2 { ponds == old ponds }

  carried = carry_in(edit ponds, in_danger(ponds))
  carry_out(edit ponds, carried)
}

fn in_danger(ponds: [Pond]) -> Int {
  ponds.sum(one => if one.condition == :sound { 0 } else { Int(one.leftover) })
}

// Returns how many of the eels there was room for.
fn carry_in(edit ponds: List<Pond>, eels: Int) -> Int {
  proved require eels >= 0 and every one in ponds { one.carried_in == 0 and one.eels == one.kept() }
  claim ponds.size == (old ponds).size and every i, one in ponds {
    one == Pond { ..(old ponds)[i], carried_in: one.carried_in, eels: one.kept() }
  }

  claim 0 <= result <= eels and result == ponds.sum(one => Int(one.carried_in))
  claim result == eels or every one in ponds { not could_take_more(one) }
  claim every i, one in ponds {
    one.carried_in == 0 or every earlier in 0..i { not could_take_more(ponds[earlier]) }
  }

  var carried = 0
  for edit one in ponds {
    if one.condition != :sound { continue }
    one.carried_in = min(eels - carried, pond.capacity - one.leftover)
    one.eels = one.kept()
    carried += one.carried_in
  }

  carried
}

fn carry_out(edit ponds: List<Pond>, eels: Int) {
  proved require 0 <= eels <= in_danger(ponds) and every one in ponds { one.carried_out == 0 }
  claim ponds.size == (old ponds).size and every i, one in ponds {
    one == Pond { ..(old ponds)[i], carried_out: one.carried_out }
  }

  claim ponds.sum(one => Int(one.carried_out)) == eels
  claim eels < in_danger(old ponds) or every one in ponds { not has_lost_eels(one) }
  claim every i, one in ponds {
    one.carried_out == 0 or every earlier in 0..i { not has_lost_eels(ponds[earlier]) }
  }

  var left = eels
  for at, edit one in ponds {
    invariant ponds.sum(other => Int(other.carried_out)) + left == eels
    invariant left == 0 or every earlier in 0..at { not has_lost_eels(ponds[earlier]) }

    if one.condition == :sound { continue }
    one.carried_out = min(left, one.leftover)
    left -= one.carried_out
  }
}
