// One clash at a scale where the overlap shows, with the sum behind it.
import ../../share/clashes { Clash }
import ../../share/signals { Tuning }
import ../../share/spectrum { Span, Stray }
import ./frequency_line { Mark }

pub view CloseUp(clash: Clash, is_warning: Bool, tunings: [Tuning], on.show: Span) {
  (signal, target) = clash.bands(tunings)
  span = spectrum.covering([signal, target]) else panic("there are two bands")
  least_clear = clash.least_clear(tunings)

  <button
    type="button"
    class="plain close-up"
    data-tip="Show this on the frequency line"
    on.click={on.show(span)}
  >
    <svg aria-hidden="true">
      <Mark
        class="target"
        class.is-transmit={clash is :overlap(_, _)}
        band={target}
        span={span}
        y="1"
        height="34"
      />
      <Mark
        class="signal"
        class.is-warning={is_warning}
        band={signal}
        span={span}
        y="14"
        height="21"
      />
    </svg>
    <span>
      if Stray.behind(clash, tunings) is some(stray) { <small>{stray.worked_sum(tunings)}</small> }
      <small>
        "{(signal.center - target.center).abs()} kHz apart, where {least_clear} kHz is needed"
      </small>
    </span>
  </button>
}
