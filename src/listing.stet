// Lists the stable pairings one at a time, by counting through the sets of rotations as a binary
// counter would, but skipping any set that lacks a requirement.
//
// Each step makes one rotation, and takes back only ones that earlier steps made. So however many
// pairings there are, a listing holds just the current one.

import ./cycle { unrotate }
import ./lattice { Lattice }
import ./order {
  differ_by_one, is_cut_at, is_exhausted_from, is_later, is_the_next, none_is_later_than_last,
  parts_before, rotations_decide,
}
import ./pairing { Pairing }
import ./stability { is_stable_in }

// Each pairing uses up one of the `turns`, which shows a caller's release that a loop over the
// listing ends. They're a list because a proof-only list can be of any size, and an Int can't.
pub type Listing { lattice: read Lattice, cursor: Cursor?, turns: ProofOnly<List<Bool>> }
  claim if @cursor is some(cursor) { cursor.is_sound(@lattice) }
  claim if @cursor is some(cursor) { @turns.size > cursor.sets_left() }

pub fn list_pairings(lattice: Lattice) -> Listing {
  claim every pairing: Pairing {
    result.has_yet_to_give(pairing) == is_stable_in(lattice.rankings, pairing)
  }

  claim result.gives_next(lattice.mentors_favorite) and result.stops_at(lattice.learners_favorite)

  cursor = Cursor {
    pairing: lattice.mentors_favorite,
    is_made: List.filled(lattice.rotations.size, false),
    made_from: proof_only(lattice.rotations.map(_ => lattice.mentors_favorite)),
  }

  prove every rival: Pairing {
    if is_stable_in(lattice.rankings, rival) {
      rival == lattice.mentors_favorite or is_later(lattice, rival, lattice.mentors_favorite)
    }
  } by {
    rotations_decide(lattice, rival, lattice.mentors_favorite)
  }

  spec turns = range_list(0, cursor.sets_left() + 1).map(_ => true)
  Listing { lattice, cursor, turns: proof_only(turns) }
}

pub Listing is Iterator {
  // Returns a stable pairing that hasn't been given yet, or none once they all have.
  fn next(edit self) -> Pairing? {
    claim if result is some(given) { (old self).has_yet_to_give(given) }
    claim every pairing: Pairing {
      @has_yet_to_give(pairing) == ((old self).has_yet_to_give(pairing) and result != pairing)
    }

    claim if result is none {
      every pairing: Pairing { not (old self).has_yet_to_give(pairing) }
    }

    claim every pairing: Pairing { (old self).gives_next(pairing) == (result == pairing) }
    claim every last: Pairing { @stops_at(last) == (old self).stops_at(last) }
    claim if result is some(given) and @stops_at(given) {
      every pairing: Pairing { not @has_yet_to_give(pairing) }
    }

    claim result is none or @turns.size < old @turns.size
    claim never panics

    var cursor = try @cursor.take()
    @turns = proof_only(@turns[1..])
    given = copy cursor.pairing
    proof none_is_later_than_last(@lattice)
    if cursor.advance(@lattice) { @cursor = cursor }
    given
  }
}

pub spec fn Listing.has_yet_to_give(self, pairing: Pairing) -> Bool {
  is_stable_in(@lattice.rankings, pairing)
    and @cursor is some(cursor)
    and (pairing == cursor.pairing or is_later(@lattice, pairing, cursor.pairing))
}

pub spec fn Listing.gives_next(self, pairing: Pairing) -> Bool {
  @cursor is some(cursor) and cursor.pairing == pairing
}

pub spec fn Listing.stops_at(self, pairing: Pairing) -> Bool {
  pairing == @lattice.learners_favorite
}

// The next pairing to give, and the rotations that it has made. For the proof, `made_from` keeps
// the pairing that each of those was made from.
type Cursor { pairing: Pairing, is_made: List<Bool>, made_from: ProofOnly<List<Pairing>> }

// Moves on to the next pairing, or returns false if there's none.
fn Cursor.advance(edit self, lattice: Lattice) -> Bool {
  proved require @is_sound(lattice)
  claim if result { @is_sound(lattice) }
  claim if result { @sets_left() < (old self).sets_left() }
  claim every rival: Pairing {
    if is_stable_in(lattice.rankings, rival) {
      is_later(lattice, rival, old @pairing)
        == (result and (rival == @pairing or is_later(lattice, rival, @pairing)))
    }
  }

  spec start = @pairing
  for number in reverse 0..lattice.rotations.size {
    invariant @is_sound(lattice)
      and is_cut_at(lattice, @pairing, start, number)
      and is_exhausted_from(lattice, start, number)

    rotation = lattice.rotations[number]
    if @is_made[number] {
      proof differ_by_one(lattice, @made_from[number], @pairing, number)
      unrotate(lattice.rankings, edit @pairing, rotation.moves, proof_only(@made_from[number]))
      @is_made[number] = false
    } else if rotation.requires.all(required => @is_made[required]) {
      @made_from = proof_only(@made_from.with_item_at(number, @pairing))
      lattice.apply(edit @pairing, number)
      @is_made[number] = true
      proof counting_leaves_fewer(old @is_made, @is_made, number, @is_made.size)
      prove every rival: Pairing {
        if is_stable_in(lattice.rankings, rival) {
          is_later(lattice, rival, start)
            == (rival == @pairing or is_later(lattice, rival, @pairing))
        }
      } by {
        is_the_next(lattice, start, number, @pairing, rival)
      }

      return true
    }
  }

  prove every rival: Pairing {
    if is_stable_in(lattice.rankings, rival) { not is_later(lattice, rival, start) }
  } by {
    parts_before(lattice, start, 0, rival)
  }

  false
}

spec fn Cursor.is_sound(self, lattice: Lattice) -> Bool {
  is_stable_in(lattice.rankings, @pairing)
    and @is_made.size == lattice.rotations.size
    and @made_from.size == lattice.rotations.size
    and every number, is_made in @is_made {
      is_made == lattice.has_made(@pairing, number)
        and (not is_made or is_cut_at(lattice, @made_from[number], @pairing, number))
    }
}

// How many sets of rotations the counter has yet to reach, with those that it will skip.
spec fn Cursor.sets_left(self) -> Int { unmade_as_binary(@is_made, @is_made.size) }

// Reads the first few flags as a binary number, in which a rotation that isn't made is a 1.
spec fn unmade_as_binary(is_made: [Bool], digits: Int) -> Int {
  claim result >= 0

  if not 0 < digits <= is_made.size { return 0 }
  2 * unmade_as_binary(is_made, digits - 1) + Int(not is_made[digits - 1])
}

proof fn counting_leaves_fewer(before: [Bool], now: [Bool], number: Int, digits: Int) {
  require before.size == now.size, 0 <= number < now.size, 0 <= digits <= now.size
  require now[number], not before[number], every i in 0..number { now[i] == before[i] }
  decreases digits
  claim if digits <= number {
    unmade_as_binary(now, digits) == unmade_as_binary(before, digits)
  } else {
    unmade_as_binary(now, digits) < unmade_as_binary(before, digits)
  }

  if digits > 0 { counting_leaves_fewer(before, now, number, digits - 1) }
}
