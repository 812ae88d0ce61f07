// The three-way hits among the radios on one mast. Each radio is known by its position in a list.
import ./clashes { Clash, has_no_repeats, is_hit }
import ./coverage { Coverage, meet }
import ./signals { Band, Tuning, three_way_stray }

// A mast can have many thousands of hits, so only some are named.
const most_named = 50

pub data Hits { count: Int = 0, named: List<Clash> = [] }

// ## What a search has to find

// With `involving`, only the hits in which that radio transmits or is deafened are of interest.
pub spec fn is_sought(radios: [Tuning], involving: Int?, clash: Clash) -> Bool {
  :three_way(a, b, c, victim) = clash else return false
  is_hit(radios, clash)
    and if involving is some(at) { at == a or at == b or at == c or at == victim }
}

pub spec fn has_hit(radios: [Tuning], involving: Int?) -> Bool {
  opaque

  any clash: Clash { is_sought(radios, involving, clash) }
}

pub spec fn is_allowed(radios: [Tuning], is_strict: Bool) -> Bool {
  clashes.is_clean_as_standard(radios) and not (is_strict and has_hit(radios, none))
}

// The count is the length of a list that has each hit once, and the first 50 of those are named.
pub spec fn Hits.are_those_of(self, radios: [Tuning], involving: Int?) -> Bool {
  opaque

  any full: FullList {
    @sum_up(full.all) and lists_each_once(full.all, radios, involving)
  }
}

spec data FullList { all: List<Clash> }

spec fn Hits.sum_up(self, all: [Clash]) -> Bool {
  @count == all.size and @named == all[..min(all.size, 50)]
}

spec fn lists_each_once(all: [Clash], radios: [Tuning], involving: Int?) -> Bool {
  has_no_repeats(all)
    and every clash: Clash { all.has(clash) == is_sought(radios, involving, clash) }
}

// ## Finding them

// Three different radios. The two that are added are in order, since either way is one signal.
data Trio { first: Int, second: Int, subtracted: Int }

fn Trio.signal(self, radios: [Tuning]) -> Band {
  three_way_stray(radios[@first], radios[@second], radios[@subtracted])
}

fn Trio.hitting(self, victim: Int) -> Clash { :three_way(@first, @second, @subtracted, victim) }

fn trios(radio_count: Size) -> List<Trio> {
  claim lists_trios_before(result, radio_count, (radio_count, 0, 0))

  var found = List<Trio>()
  for first in 0..radio_count {
    invariant lists_trios_before(found, radio_count, (first, 0, 0))

    for second in first + 1..radio_count {
      invariant lists_trios_before(found, radio_count, (first, second, 0))

      for subtracted in 0..radio_count {
        invariant lists_trios_before(found, radio_count, (first, second, subtracted))

        if subtracted != first and subtracted != second {
          found.push(Trio { first, second, subtracted })
        }
      }
    }
  }

  found
}

// Whether it has each trio that comes before `next`, just once, and no others.
spec fn lists_trios_before(found: [Trio], radio_count: Int, next: (Int, Int, Int)) -> Bool {
  every at, trio in found {
    every earlier in 0..at { found[earlier] != trio }
  }
    and every trio: Trio {
      found.has(trio)
        == (is_trio(trio, radio_count) and (trio.first, trio.second, trio.subtracted) < next)
    }
}

spec fn is_trio(trio: Trio, radio_count: Int) -> Bool {
  0 <= trio.first < trio.second < radio_count
    and 0 <= trio.subtracted < radio_count
    and trio.subtracted != trio.first
    and trio.subtracted != trio.second
}

// With `involving`, this finds only the hits in which that radio transmits or is deafened.
pub fn find(radios: [Tuning], involving: Int? = none) -> Hits {
  claim result.are_those_of(radios, involving)
  claim result.count >= 0 and (result.count > 0) == has_hit(radios, involving)
  claim result.named.size == min(result.count, 50) and has_no_repeats(result.named)
  claim every clash in result.named { is_sought(radios, involving, clash) }

  receivers = Coverage.of(radios.map(it => it.receive_band()))
  var count = 0, named = List<Clash>()
  spec var all = List<Clash>()
  all_trios = trios(radios.size)
  for done, trio in all_trios {
    invariant count == all.size and named == all[..min(all.size, 50)] and has_no_repeats(all)
    invariant every clash: Clash {
      all.has(clash) == (is_sought(radios, involving, clash) and is_by(all_trios[..done], clash))
    }

    signal = trio.signal(radios)
    if not receivers.reaches(signal) { continue }
    for at, victim in radios {
      invariant count == all.size and named == all[..min(all.size, 50)] and has_no_repeats(all)
      invariant every clash: Clash {
        all.has(clash)
          == (is_sought(radios, involving, clash)
            and (is_by(all_trios[..done], clash)
              or (clash is :three_way(_, _, _, earlier)
                and earlier < at
                and clash == trio.hitting(earlier))))
      }

      if signal.reaches(victim.receive_band()) and is_wanted(trio, at, involving) {
        count += 1
        spec all.push(trio.hitting(at))
        if named.size < most_named { named.push(trio.hitting(at)) }
      }
    }
  }

  found = Hits { count, named }
  spec full = FullList { all }
  prove found.sum_up(full.all) and lists_each_once(full.all, radios, involving)
  found
}

spec fn is_by(done: [Trio], clash: Clash) -> Bool {
  clash is :three_way(first, second, subtracted, _) and done.has(Trio { first, second, subtracted })
}

fn is_wanted(trio: Trio, victim: Int, involving: Int?) -> Bool {
  radio = involving else return true
  radio == trio.first or radio == trio.second or radio == trio.subtracted or radio == victim
}

// ## Trying every channel in the plan

// What a mast's transmitters can mix with one more radio. It's worked out once, and a channel then
// takes a few searches for each receiver, in place of some 400,000 comparisons on a full mast.
pub type Mixes {
  radios: List<Tuning>,
  sums: Coverage,         // A + B
  differences: Coverage,  // A − C, which may be below zero
  signals: Coverage,      // A + B − C
}
  claim every band: Band { @sums.meets(band) == has_sum(@radios, band) }
  claim every band: Band { @differences.meets(band) == has_difference(@radios, band) }
  claim every band: Band { @signals.meets(band) == has_signal(@radios, band) }

spec fn has_sum(radios: [Tuning], band: Band) -> Bool {
  any pair: (Int, Int) {
    is_pair(pair, radios.size) and meet(sum(radios[pair.0], radios[pair.1]), band)
  }
}

spec fn has_difference(radios: [Tuning], band: Band) -> Bool {
  any pair: (Int, Int) {
    is_pair(pair, radios.size) and meet(difference(radios[pair.0], radios[pair.1]), band)
  }
}

spec fn has_signal(radios: [Tuning], band: Band) -> Bool {
  any trio: Trio {
    is_trio(trio, radios.size) and meet(trio.signal(radios), band)
  }
}

pub spec fn Mixes.are_among(self, radios: [Tuning]) -> Bool { @radios == radios }

pub fn Mixes.of(radios: [Tuning]) -> Mixes {
  claim result.are_among(radios)

  all_pairs = pairs(radios.size)
  Mixes {
    radios,
    sums: Coverage.of(all_pairs.map(((a, b)) => sum(radios[a], radios[b]))),
    differences: Coverage.of(all_pairs.map(((a, c)) => difference(radios[a], radios[c]))),
    signals: Coverage.of(trios(radios.size).map(trio => trio.signal(radios))),
  }
}

fn pairs(radio_count: Size) -> List<(Int, Int)> {
  claim every pair: (Int, Int) { result.has(pair) == is_pair(pair, radio_count) }

  var found = List<(Int, Int)>()
  for a in 0..radio_count {
    invariant every pair: (Int, Int) {
      found.has(pair) == (is_pair(pair, radio_count) and pair.0 < a)
    }

    for b in 0..radio_count {
      invariant every pair: (Int, Int) {
        found.has(pair) == (is_pair(pair, radio_count) and pair < (a, b))
      }

      if a != b { found.push((a, b)) }
    }
  }

  found
}

spec fn is_pair(pair: (Int, Int), radio_count: Int) -> Bool {
  0 <= pair.0 < radio_count and 0 <= pair.1 < radio_count and pair.0 != pair.1
}

fn sum(a: Tuning, b: Tuning) -> Band {
  Band { center: a.transmit.units + b.transmit.units, width: a.width + b.width }
}

fn difference(a: Tuning, c: Tuning) -> Band {
  Band { center: a.transmit.units - c.transmit.units, width: a.width + c.width }
}

// Whether the newcomer would take part in a hit, as a transmitter or as the one deafened.
pub fn Mixes.would_involve(self, newcomer: Tuning) -> Bool {
  claim result == has_hit(@radios + [newcomer], @radios.size)

  proof parts_in_a_hit(@radios, newcomer)
  @signals.reaches(newcomer.receive_band())
    or @would_deafen(newcomer, newcomer)
    or @radios.any(victim => @would_deafen(newcomer, victim))
}

// A receiver hears a mix at its own frequency, or as far below zero. For the newcomer N to make one
// at F, the others need an A − C at F − N, or an A + B at F + N.
fn Mixes.would_deafen(self, newcomer: Tuning, victim: Tuning) -> Bool {
  claim result == deafens(@radios, newcomer, victim)

  (sent, heard, width) =
    (newcomer.transmit.units, victim.receive.units, newcomer.width + victim.width)
  @differences.reaches(Band { center: heard - sent, width })
    or @differences.reaches(Band { center: -heard - sent, width })
    or @sums.reaches(Band { center: heard + sent, width })
    or @sums.reaches(Band { center: -heard + sent, width })
}

// Whether the newcomer and two of the radios make a signal that reaches the victim.
spec fn deafens(radios: [Tuning], newcomer: Tuning, victim: Tuning) -> Bool {
  opaque

  any pair: (Int, Int) { deafens_with(radios, pair, newcomer, victim) }
}

spec fn deafens_with(radios: [Tuning], pair: (Int, Int), newcomer: Tuning, victim: Tuning) -> Bool {
  is_pair(pair, radios.size)
    and (three_way_stray(radios[pair.0], newcomer, radios[pair.1]).reaches(victim.receive_band())
      or three_way_stray(radios[pair.0], radios[pair.1], newcomer).reaches(victim.receive_band()))
}

spec fn has_a_part(radios: [Tuning], newcomer: Tuning) -> Bool {
  has_signal(radios, newcomer.receive_band())
    or deafens(radios, newcomer, newcomer)
    or any victim in radios { deafens(radios, newcomer, victim) }
}

proof fn parts_in_a_hit(radios: [Tuning], newcomer: Tuning) {
  claim has_hit(radios + [newcomer], radios.size) == has_a_part(radios, newcomer)

  (all, new) = (radios + [newcomer], radios.size)
  prove every trio: Trio {
    if is_trio(trio, new) and trio.signal(radios).reaches(newcomer.receive_band()) {
      has_hit(all, new)
    }
  } by {
    shows_a_hit(all, new, trio.hitting(new))
  }

  prove every at in 0..=new {
    every pair: (Int, Int) {
      if deafens_with(radios, pair, newcomer, all[at]) { has_hit(all, new) }
    }
  } by {
    shows_a_hit(all, new, :three_way(pair.0, new, pair.1, at))
    shows_a_hit(all, new, :three_way(min(pair.0, pair.1), max(pair.0, pair.1), new, at))
  }

  prove every clash: Clash {
    if is_sought(all, new, clash) { has_a_part(radios, newcomer) }
  } by {
    if clash is :three_way(a, b, c, at) and is_sought(all, new, clash) {
      if b == new or c == new {
        prove deafens_with(radios, (a, if b == new { c } else { b }), newcomer, all[at])
        prove deafens(radios, newcomer, all[at])
      } else {
        trio = Trio { first: a, second: b, subtracted: c }
        prove is_trio(trio, new) and trio.signal(radios).reaches(newcomer.receive_band())
      }
    }
  }
}

pub proof fn shows_a_hit(radios: [Tuning], involving: Int?, clash: Clash) {
  claim if is_sought(radios, involving, clash) { has_hit(radios, involving) }
}

// ## What follows

// So on a strict mast, it's enough to look for the hits that one radio takes part in.
pub proof fn hit_is_new_or_old(radios: [Tuning], newcomer: Tuning) {
  claim has_hit(radios + [newcomer], none)
    == (has_hit(radios, none) or has_hit(radios + [newcomer], radios.size))
}

pub proof fn own_hit_is_a_hit(radios: [Tuning], at: Int) {
  claim if has_hit(radios, at) { has_hit(radios, none) }
}

pub proof fn count_decides(radios: [Tuning], involving: Int?) {
  claim every hits: Hits {
    if hits.are_those_of(radios, involving) {
      (hits.count > 0) == has_hit(radios, involving)
        and hits.named.is_empty() == (hits.count == 0)
        and hits.count >= 0
    }
  }
}
