// A mast's frequency line, with the buttons that choose which part of it is in view.
import icons { Icon }
import ../../share/signals { Band }
import ../../share/spectrum { Span, around, channel_bands }
import ../../src/survey { Survey }
import ./frequency_line { FrequencyLine }
import ./plot { Plot, Signal }
import ./stray_table { StrayTable }

// `chosen` is none until the person picks a span, and until then the line follows the trial.
pub view SpectrumCard(site: Survey, edit chosen: Span?) {
  var is_listing = false
  live tunings = site.lineup.map(it => it.tuning)
  live plot = Plot.of(site)

  // A mast with no radios shows the plan's channels, so the screen doesn't jump at the first trial.
  live bands = channel_bands(
    if @tunings.is_empty() { site.choices.map(it => it.channel.details.tuning) } else { @tunings }
  )
  live span = if @chosen is some(picked) { some(picked) } else { opening_span(@bands, @plot.focus) }

  shown = @span else return
  in_view = @plot.signals.map(it => it.stray).filter(it => shown.shows(it.band))

  <figure id="spectrum" class="card stack">
    <div class="row">
      <h2>"Frequency line"</h2>
      <Controls bands={@bands} signals={@plot.signals} span={shown} on.choose={@chosen = value}/>
    </div>
    <div class="lanes">
      <div class="lane-names wide-only" aria-hidden="true">
        <div>"Transmit"</div><div>"Stray"</div><div>"Receive"</div><div>"MHz"</div>
      </div>
      <FrequencyLine
        site={site}
        plot={@plot}
        span={shown}
        on.zoom={@chosen = around(value, shown.size() / 4)}
      />
    </div>
    <div class="row legend">
      <span class="key is-transmit">"Transmit"</span>
      <span class="key is-stray">"Stray signal"</span>
      <span class="key is-receive">"Receive"</span>
      <span class="key is-clash">"Clash"</span>
      if not site.mast.details.is_strict { <span class="key is-warning">"Warning"</span> }
      <span class="key is-spare">"Unused channel"</span>
      <button
        class="ghost small end"
        aria-expanded={@is_listing}
        on.click={@is_listing = not @is_listing}
      >
        "{in_view.size} of {@plot.signals.size} stray signals in view"
        <Icon name={if @is_listing { icons.chevron_up } else { icons.chevron_down }}/>
      </button>
    </div>
    if @is_listing {
      <StrayTable strays={in_view} radios={site.lineup}/>
    }
  </figure>
}

// The cluster that has the focus or, if there's none, the most channels.
fn opening_span(bands: [Band], focus: Band?) -> Span? {
  spans = spectrum.clusters(bands)
  wanted = focus else return spans.max_by(span => bands.count(band => span.shows(band)))
  spans.first_where(span => span.shows(wanted))
}

view Controls(bands: [Band], signals: [Signal], span: Span, on.choose: Span) {
  // A three-way signal is only drawn on a receiver, so the bands bring it into view.
  live two_way = signals.filter(it => it.stray.is_two_way()).map(it => it.stray.band)
  live whole = spectrum.covering(bands + @two_way) else span

  fn pan(direction: Int) {
    on.choose(around(span.center() + direction * span.size() / 3, span.size()))
  }

  fn resize(size: Int) { on.choose(around(span.center(), size)) }

  <div class="segmented" role="group" aria-label="Frequencies to show">
    for at, cluster in spectrum.clusters(bands) key at {
      <button class="small" aria-pressed={span == cluster} on.click={on.choose(cluster)}>
        {cluster.label()}
      </button>
    }
    <button class="small" aria-pressed={span == @whole} on.click={on.choose(@whole)}>"All"</button>
  </div>
  <div role="group" aria-label="Pan and zoom">
    <Tool label="Lower frequencies" on.click={pan(-1)}><Icon name={icons.chevron_left}/></Tool>
    <Tool label="Zoom out" on.click={resize(span.size() * 2)}><Icon name={icons.zoom_out}/></Tool>
    <Tool label="Zoom in" on.click={resize(span.size() / 2)}><Icon name={icons.zoom_in}/></Tool>
    <Tool label="Higher frequencies" on.click={pan(1)}><Icon name={icons.chevron_right}/></Tool>
  </div>
}

view Tool(label: Str, children: view(), ...button) {
  <button class="ghost icon small" aria-label={label} data-tip="{label}" ...>children()</button>
}
