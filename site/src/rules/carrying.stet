// As a season begins, people carry the eels of dry and flooded ponds to sound ones.
import ./pond { Pond }

// `ponds` are in reading order, and no eel has been carried yet. A pond never takes more than it
// can hold, so the rest go on to the next sound one, or stay where they are and are lost.
pub fn carry(edit ponds: List<Pond>) {
  require ponds.all(one => one.carried_in == 0 and one.carried_out == 0 and one.eels == one.kept())

  in_danger = ponds.sum(one => one.died() + one.washed_out())
  carried = carry_in(edit ponds, in_danger)
  carry_out(edit ponds, carried)
}

// Returns how many of the eels there was room for.
fn carry_in(edit ponds: List<Pond>, eels: Int) -> Int {
  var carried = 0
  for edit one in ponds {
    if one.condition != :sound { continue }
    one.carried_in = min(eels - carried, pond.capacity - one.leftover)
    one.eels = one.kept()
    carried += one.carried_in
  }

  carried
}

fn carry_out(edit ponds: List<Pond>, eels: Int) {
  var left = eels
  for edit one in ponds {
    if one.condition == :sound { continue }
    one.carried_out = min(left, one.leftover)
    left -= one.carried_out
  }
}
