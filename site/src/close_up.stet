// One clash at a scale where the overlap shows, with the sum behind it.
import ../../share/clashes { Clash }
import ../../share/signals { Megahertz, Tuning }
import ../../share/spectrum { Span }
import ./frequency_line { Mark }

pub view CloseUp(clash: Clash, is_warning: Bool, tunings: [Tuning], on.show: Span) {
  (signal, target) = clash.bands(tunings)
  span = spectrum.covering([signal, target]) else panic("there are two bands")
  least_clear = clash.least_clear(tunings)

  <button
    type="button"
    class="plain close-up"
    data-tip="Show this on the frequency line"
    on.click={on.show(span)}
  >
    <svg aria-hidden="true">
      <Mark
        class="target"
        class.is-transmit={clash is :overlap(_, _)}
        band={target}
        span={span}
        y="1"
        height="34"
      />
      <Mark
        class="signal"
        class.is-warning={is_warning}
        band={signal}
        span={span}
        y="14"
        height="21"
      />
    </svg>
    <span>
      if clash is :mix(doubled, other, _) { <small>{sum(tunings[doubled], tunings[other])}</small> }
      if clash is :three_way(a, b, c, _) {
        <small>{three_way_sum(tunings[a], tunings[b], tunings[c])}</small>
      }
      <small>
        "{(signal.center - target.center).abs()} kHz apart, where {least_clear} kHz is needed"
      </small>
    </span>
  </button>
}

fn sum(doubled: Tuning, other: Tuning) -> Text {
  frequency = Megahertz.units(signals.stray(doubled, other).center)
  terms = signals.stray_sum(doubled, other, "{doubled.transmit}", "{other.transmit}")
  "{terms} = {frequency} MHz"
}

fn three_way_sum(a: Tuning, b: Tuning, c: Tuning) -> Text {
  frequency = Megahertz.units(signals.three_way_stray(a, b, c).center)
  terms = signals.three_way_sum(a, b, c, ("{a.transmit}", "{b.transmit}", "{c.transmit}"))
  "{terms} = {frequency} MHz"
}

expect sum(
  Tuning { transmit: 150, receive: 155, width: 25 },
  Tuning { transmit: 460, receive: 465, width: 25 },
) == "460.000 − 2 × 150.000 = 160.000 MHz"
