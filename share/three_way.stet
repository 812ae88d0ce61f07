// The three-way hits among the radios on one mast. Each radio is known by its position in a list.
import ./clashes { Clash }
import ./coverage { Coverage }
import ./signals { Band, Tuning, three_way_stray }

// A mast can have millions of hits, so only some are named.
const most_named = 50

pub data Hits { count: Int = 0, named: List<Clash> = [] }

// Three different radios. The two that are added are in order, since either way is one signal.
data Trio { first: Int, second: Int, subtracted: Int }

fn Trio.signal(self, radios: [Tuning]) -> Band {
  three_way_stray(radios[@first], radios[@second], radios[@subtracted])
}

fn Trio.hitting(self, victim: Int) -> Clash { :three_way(@first, @second, @subtracted, victim) }

fn trios(radio_count: Size) -> List<Trio> {
  var found = List<Trio>()
  for first in 0..radio_count {
    for second in first + 1..radio_count {
      for subtracted in 0..radio_count {
        if subtracted != first and subtracted != second {
          found.push(Trio { first, second, subtracted })
        }
      }
    }
  }

  found
}

// With `involving`, this finds only the hits in which that radio transmits or is deafened.
pub fn find(radios: [Tuning], involving: Int? = none) -> Hits {
  receivers = Coverage.of(radios.map(it => it.receive_band()))
  var count = 0, named = List<Clash>()
  for trio in trios(radios.size) {
    signal = trio.signal(radios)
    if not receivers.reaches(signal) { continue }
    for at, victim in radios {
      if signal.reaches(victim.receive_band()) and is_wanted(trio, at, involving) {
        count += 1
        if named.size < most_named { named.push(trio.hitting(at)) }
      }
    }
  }

  Hits { count, named }
}

fn is_wanted(trio: Trio, victim: Int, involving: Int?) -> Bool {
  radio = involving else return true
  radio == trio.first or radio == trio.second or radio == trio.subtracted or radio == victim
}

// ## Trying every channel in the plan

// What a mast's transmitters can mix with one more radio. It's worked out once, and a channel then
// takes a few searches for each receiver, in place of some 400,000 comparisons on a full mast.
pub type Mixes {
  radios: List<Tuning>,
  sums: Coverage,         // A + B
  differences: Coverage,  // A − C, which may be below zero
  signals: Coverage,      // A + B − C
}

pub fn Mixes.of(radios: [Tuning]) -> Mixes {
  var sums = List<Band>(), differences = List<Band>()
  for a, first in radios {
    for b, second in radios {
      if a < b { sums.push(sum(first, second)) }
      if a != b { differences.push(difference(first, second)) }
    }
  }

  Mixes {
    radios,
    sums: Coverage.of(sums),
    differences: Coverage.of(differences),
    signals: Coverage.of(trios(radios.size).map(trio => trio.signal(radios))),
  }
}

fn sum(a: Tuning, b: Tuning) -> Band {
  Band { center: a.transmit.units + b.transmit.units, width: a.width + b.width }
}

fn difference(a: Tuning, c: Tuning) -> Band {
  Band { center: a.transmit.units - c.transmit.units, width: a.width + c.width }
}

// Whether the newcomer would take part in a hit, as a transmitter or as the one deafened.
pub fn Mixes.would_involve(self, newcomer: Tuning) -> Bool {
  @signals.reaches(newcomer.receive_band())
    or @would_deafen(newcomer, newcomer)
    or @radios.any(victim => @would_deafen(newcomer, victim))
}

// A receiver hears a mix at its own frequency, or as far below zero. For the newcomer N to make one
// at F, the others need an A − C at F − N, or an A + B at F + N.
fn Mixes.would_deafen(self, newcomer: Tuning, victim: Tuning) -> Bool {
  (sent, heard, width) =
    (newcomer.transmit.units, victim.receive.units, newcomer.width + victim.width)
  @differences.reaches(Band { center: heard - sent, width })
    or @differences.reaches(Band { center: -heard - sent, width })
    or @sums.reaches(Band { center: heard + sent, width })
    or @sums.reaches(Band { center: -heard + sent, width })
}
