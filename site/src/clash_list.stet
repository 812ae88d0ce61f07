// Names the radios behind each clash, or each warning.
import ../../share/clashes { Clash }
import ../../share/direction { isolated }
import ../../share/lineup { Mounted, explain }
import ../../share/spectrum { Span }
import ./close_up { CloseUp }

const shown_at_first = 3

// `count` includes any that weren't named, and `tried` is the position of the radio on trial.
pub view ClashList(
  radios: List<Mounted>,
  found: List<Clash>,
  count: Int,
  tried: Int?,
  on.show: Span,
  is_warning: Bool = false,
) {
  var limit = shown_at_first
  live hidden_count = found.size - @limit
  live named_hits = found.count(it => it is :three_way(_, _, _, _))

  <ol class={if is_warning { "warnings" } else { "clashes" }}>
    for at, clash in found[..min(@limit, found.size)] key at {
      <li>
        <p>{explain(clash, radios)}</p>
        <ul>
          for order, (position, part) in parts(clash) key order {
            radio = radios[position]
            <li>
              <span class="tag" class.on-trial={position == tried}>"{position + 1}"</span>
              " {radio.label()} "
              <span class="muted">
                "on {isolated(radio.channel)} {part} · {isolated(radio.installer)}"
              </span>
            </li>
          }
        </ul>
        <CloseUp
          clash={clash}
          is_warning={is_warning}
          tunings={radios.map(it => it.tuning)}
          on.show={on.show(value)}
        />
      </li>
    }
  </ol>
  if @hidden_count > 0 {
    <button on.click={@limit += 20}>"Show more ({@hidden_count} left)"</button>
  }
  if count > found.size {
    all_hits = @named_hits + count - found.size
    <small class="muted">
      "{@named_hits} of the {all_hits.with_commas()} three-way hits are named."
    </small>
  }
}

// Each radio's position, and its part in the clash.
fn parts(clash: Clash) -> List<(Int, Text)> {
  match clash {
    :mix(doubled, other, victim) => [
      (doubled, "is doubled"),
      (other, "is subtracted"),
      (victim, "is deafened"),
    ]
    :direct(source, victim) => [(source, "transmits"), (victim, "is deafened")]
    :overlap(first, second) => [(first, "transmits"), (second, "also transmits")]
    :three_way(first, second, subtracted, victim) => [
      (first, "is added"),
      (second, "is added"),
      (subtracted, "is subtracted"),
      (victim, "is deafened"),
    ]
  }
}
