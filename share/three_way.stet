// The three-way hits among the radios on one mast. Each radio is known by its position in a list.
import ./clashes { Clash }
import ./coverage { Coverage }
import ./signals { Band, Tuning, three_way_stray }

// A mast can have millions of hits, so only some are named.
const most_named = 50

pub data Hits { count: Int = 0, named: List<Clash> = [] }

// Three different radios. The two that are added are in order, since either way is one signal.
data Trio { first: Int, second: Int, subtracted: Int }

fn Trio.signal(self, radios: [Tuning]) -> Band {
  three_way_stray(radios[@first], radios[@second], radios[@subtracted])
}

fn Trio.hitting(self, victim: Int) -> Clash { :three_way(@first, @second, @subtracted, victim) }

fn trios(radio_count: Size) -> List<Trio> {
  var found = List<Trio>()
  for first in 0..radio_count {
    for second in first + 1..radio_count {
      for subtracted in 0..radio_count {
        if subtracted != first and subtracted != second {
          found.push(Trio { first, second, subtracted })
        }
      }
    }
  }

  found
}

// With `involving`, this finds only the hits in which that radio transmits or is deafened.
pub fn find(radios: [Tuning], involving: Int? = none) -> Hits {
  receivers = Coverage.of(radios.map(it => it.receive_band()))
  var count = 0, named = List<Clash>()
  for trio in trios(radios.size) {
    signal = trio.signal(radios)
    if not receivers.reaches(signal) { continue }
    for at, victim in radios {
      if signal.reaches(victim.receive_band()) and is_wanted(trio, at, involving) {
        count += 1
        if named.size < most_named { named.push(trio.hitting(at)) }
      }
    }
  }

  Hits { count, named }
}

fn is_wanted(trio: Trio, victim: Int, involving: Int?) -> Bool {
  radio = involving else return true
  radio == trio.first or radio == trio.second or radio == trio.subtracted or radio == victim
}
