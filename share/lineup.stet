// The radios on a mast as people know them, and their clashes in words.
import ./clashes { Clash }
import ./direction { isolated }
import ./signals { Megahertz, Tuning, stray, three_way_stray }

pub data Mounted { name: Text, installer: Text, channel: Text, tuning: Tuning }

// Its name, for a sentence or a sum.
pub fn Mounted.label(self) -> Text {
  claim result == @name or result == "\u{2068}{@name}\u{2069}"

  isolated(@name)
}

pub fn explain(clash: Clash, radios: [Mounted]) -> Text {
  // It begins with the radios that cause the clash, and ends with any that's deafened.
  claim match clash {
    :mix(a, b, victim) => result.starts_with("{radios[a].label()} and {radios[b].label()} would ")
      and result.ends_with(" deafen {radios[victim].label()}.")
    :direct(a, victim) => result.starts_with("{radios[a].label()} would ")
      and result.ends_with(" deafen {radios[victim].label()}.")
    :overlap(a, b) => result.starts_with("{radios[a].label()} and {radios[b].label()} would ")
    :three_way(a, b, c, victim) => result.starts_with(
      "{radios[a].label()} + {radios[b].label()} − {radios[c].label()} makes "
    ) and result.ends_with(" deafens {radios[victim].label()}.")
  }

  // Two transmitters are told to be half the sum of their widths apart, rounded up.
  claim if clash is :overlap(a, b) {
    result.ends_with(
      "They need to be {(radios[a].tuning.width + radios[b].tuning.width + 1) / 2} kHz apart."
    )
  }

  (first, second) = (radios[clash.pair().0], radios[clash.pair().1])
  match clash {
    :mix(_, _, victim) => {
      frequency = Megahertz.units(stray(first.tuning, second.tuning).center)
      "{first.label()} and {second.label()} would mix at {frequency} MHz and deafen {radios[victim].label()}."
    }
    :direct(_, _) =>
      "{first.label()} would transmit at {first.tuning.transmit} MHz and deafen {second.label()}."
    :overlap(_, _) =>
      "{first.label()} and {second.label()} would transmit on overlapping channels, "
        + "at {first.tuning.transmit} and {second.tuning.transmit} MHz. "
        + "They need to be {clash.least_clear(radios.map(it => it.tuning))} kHz apart."
    // This doesn't say "would", since a standard mast may have the hit already.
    :three_way(_, _, subtracted, victim) => {
      third = radios[subtracted]
      frequency = Megahertz.units(three_way_stray(first.tuning, second.tuning, third.tuning).center)
      "{first.label()} + {second.label()} − {third.label()} makes a signal at {frequency} MHz, "
        + "which deafens {radios[victim].label()}."
    }
  }
}
