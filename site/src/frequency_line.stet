// Draws a mast's transmitters, their stray signals and its receivers, in three lanes over one axis.
// Places across are percentages and places down are pixels, so text keeps its size at any width.
import ../../share/lineup { Mounted }
import ../../share/signals { Band, Tuning }
import ../../share/spectrum { Span }
import ../../src/survey { Survey }
import ./plot { Link, Plot, Signal }

const mark_height = 26
const stray_top = 82
const axis_y = 194
const tag_spacing = 22

table Lane | top: Int | tag_y: Int | verb: Str {
  transmit | 34       | 11         | "transmits"
  receive  | 130      | 179        | "receives"
}

fn Lane.band(self, tuning: Tuning) -> Band {
  if self is :transmit { tuning.transmit_band() } else { tuning.receive_band() }
}

// `on.zoom` gets the frequency of a mark that's clicked.
pub view FrequencyLine(site: Survey, plot: Plot, span: Span, on.zoom: Int) {
  var window_width = Window.size().0

  // This only has to be near enough to space the labels by.
  live pixels = (@window_width - 150).clamp(300, 1_000)
  live two_way = plot.signals.filter(it => it.stray.is_two_way())

  // The first are drawn last, so that a trial's are on top.
  live three_way = plot.signals[@two_way.size..].reversed()

  task follow_width {
    loop {
      await Window.wait_for(["resize"])
      @window_width = Window.size().0
    }
  }

  <svg
    class="line"
    width="100%"
    height="216"
    role="img"
    aria-label="Channels and stray signals, {span.label()}"
  >
    <Axis span={span} pixels={@pixels}/>
    for at, link in plot.links key at { <ClashLines link={link} span={span}/> }
    <g class="lane-stray">
      <SignalMarks signals={@two_way} radios={site.lineup} span={span} on.zoom={on.zoom(value)}/>
    </g>
    <g class="lane-three-way">
      <SignalMarks signals={@three_way} radios={site.lineup} span={span} on.zoom={on.zoom(value)}/>
    </g>
    for lane in Lane.all {
      <g class="lane-{lane.name}">
        <Tags lane={lane} site={site} span={span} pixels={@pixels}/>
        <RadioLane lane={lane} site={site} span={span} on.zoom={on.zoom(value)}/>
      </g>
    }
  </svg>
}

view Axis(span: Span, pixels: Int) {
  for top in [Lane.transmit.top, stray_top, Lane.receive.top] {
    <rect class="track" x="0" y={top} width="100%" height={mark_height} rx="4"/>
  }
  for (frequency, label) in span.ticks(pixels / 50) key frequency {
    x = span.percent_at(frequency)
    margin = 350.0 * F64(label.size) / F64(pixels)  // Half of the label, at 7 pixels a digit.
    <line class="grid" x1="{x}%" x2="{x}%" y1={Lane.transmit.top} y2={axis_y + 5}/>
    <text
      class="tick"
      class.at-start={x < margin}
      class.at-end={x > 100.0 - margin}
      x="{x}%"
      y={axis_y + 18}
    >
      {label}
    </text>
  }
  <line class="axis" x1="0" x2="100%" y1={axis_y} y2={axis_y}/>
}

view RadioLane(lane: Lane, site: Survey, span: Span, on.zoom: Int) {
  for choice in site.choices key choice.channel.id {
    band = lane.band(choice.channel.details.tuning)
    if choice.status is :in_use or not span.shows(band) { continue }
    <Mark class="spare" band={band} span={span} y={lane.top + mark_height - 7} height="7"/>
  }
  for at, radio in site.lineup key at {
    band = lane.band(radio.tuning)
    if not span.shows(band) { continue }
    <Mark
      class="mark"
      band={band}
      span={span}
      y={lane.top}
      height={mark_height}
      data-tip="{radio.label()} {lane.verb} at {band.label()}"
      on.click={on.zoom(band.center)}
    />
  }
}

view SignalMarks(signals: [Signal], radios: [Mounted], span: Span, on.zoom: Int) {
  for at, signal in signals key at {
    band = signal.stray.band
    if not span.shows(band) { continue }
    <Mark
      class="mark"
      class.is-clash={signal.is_clash}
      class.is-warning={signal.is_warning}
      class.is-faded={signal.is_faded}
      band={band}
      span={span}
      y={stray_top}
      height={mark_height}
      data-tip="{signal.stray.named_sum(radios)} = {band.label()}"
      on.click={on.zoom(band.center)}
    />
  }
}

// A band, drawn to scale.
pub view Mark(band: Band, span: Span, ...rect) {
  width = span.percent_of(band.width)
  <rect
    role="presentation"
    x="{(span.percent_at(band.center) - width / 2.0).to_fixed(3)}%"
    width="{max(width, 0.001).to_fixed(3)}%"
    ...
  />
}

// Each radio's number. If they wouldn't all fit, only the one on trial is numbered.
view Tags(lane: Lane, site: Survey, span: Span, pixels: Int) {
  live in_view = List
    .filled_by(
      site.lineup.size,
      at => (span.percent_at(lane.band(site.lineup[at].tuning).center), at),
    )
    .filter(((x, _)) => 0.0 <= x <= 100.0)
    .sorted_by(((x, _)) => x)
  live tagged = @in_view.filter(
    ((_, at)) => @in_view.size * tag_spacing <= pixels or site.trial?.position == at
  )
  live places = spectrum.spread(@tagged.map(it => it.0), 100.0 * F64(tag_spacing) / F64(pixels))

  for order, (x, at) in @tagged key at {
    place = @places[order]
    <g class="number" class.on-trial={site.trial?.position == at}>
      <line
        x1="{place}%"
        y1={lane.tag_y}
        x2="{x}%"
        y2={lane.tag_y.clamp(lane.top, lane.top + mark_height)}
      />
      <circle cx="{place}%" cy={lane.tag_y} r="9.5"/>
      <text x="{place}%" y={lane.tag_y + 4}>"{at + 1}"</text>
    </g>
  }
}

// Joins the transmitters behind a clash to their signal, and that to what it lands on.
view ClashLines(link: Link, span: Span) {
  Link { clash, tunings, is_warning, is_faded } = link
  x = span.percent_at(spectrum.place_of(clash, tunings))
  below_transmitters = Lane.transmit.top + mark_height

  <g class={if is_warning { "warning-lines" } else { "clash-lines" }} class.is-faded={is_faded}>
    match clash {
      :mix(a, b, _) => <MixLines sources={[a, b]} x={x} tunings={tunings} span={span}/>
      :three_way(a, b, c, _) => <MixLines sources={[a, b, c]} x={x} tunings={tunings} span={span}/>
      :direct(_, _) => <line
        class="hit"
        x1="{x}%"
        x2="{x}%"
        y1={Lane.transmit.top}
        y2={Lane.receive.top + mark_height}
      />
      :overlap(_, _) => <line
        class="hit"
        x1="{x}%"
        x2="{x}%"
        y1={Lane.transmit.top}
        y2={below_transmitters}
      />
    }
  </g>
}

view MixLines(sources: List<Int>, x: F64, tunings: [Tuning], span: Span) {
  below_transmitters = Lane.transmit.top + mark_height

  for source in sources {
    (from, turn) = (span.percent_at(tunings[source].transmit.units), below_transmitters + 9)
    <g class="cause">
      <line x1="{from}%" x2="{from}%" y1={below_transmitters} y2={turn}/>
      <line x1="{from.clamp(-1.0, 101.0)}%" x2="{x.clamp(-1.0, 101.0)}%" y1={turn} y2={turn}/>
      <line x1="{x}%" x2="{x}%" y1={turn} y2={stray_top}/>
    </g>
  }
  <line class="hit" x1="{x}%" x2="{x}%" y1={stray_top} y2={Lane.receive.top + mark_height}/>
}
