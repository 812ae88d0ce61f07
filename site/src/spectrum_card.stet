// A mast's frequency line, with the buttons that choose which part of it is in view.
import icons { Icon }
import ../../share/signals { Band, Tuning }
import ../../share/spectrum { Span, around, channel_bands }
import ../../src/survey { Survey }
import ./frequency_line { FrequencyLine }
import ./named_hits
import ./stray_table { StrayTable }

// `chosen` is none until the person picks a span, and until then the line follows the trial.
pub view SpectrumCard(site: Survey, edit chosen: Span?) {
  var is_listing = false
  live tunings = site.lineup.map(it => it.tuning)
  live strays = spectrum.strays(@tunings)
  live hits = named_hits.on_screen(site)
  live hit_signals = named_hits.one_for_each_signal(@hits)

  // A mast with no radios shows the plan's channels, so the screen doesn't jump at the first trial.
  live bands = channel_bands(
    if @tunings.is_empty() { site.choices.map(it => it.channel.details.tuning) } else { @tunings }
  )
  live span = if @chosen is some(picked) {
    some(picked)
  } else {
    usual_span(site, @tunings, @bands)
  }

  shown = @span else return
  in_view = @strays.filter(it => shown.shows(it.band))
  hits_in_view = @hit_signals.filter(it => shown.shows(it.signal))

  <figure id="spectrum" class="card stack">
    <div class="row">
      <h2>"Frequency line"</h2>
      <Controls bands={@bands} strays={@strays} span={shown} on.choose={@chosen = value}/>
    </div>
    <div class="lanes">
      <div class="lane-names wide-only" aria-hidden="true">
        <div>"Transmit"</div><div>"Stray"</div><div>"Receive"</div><div>"MHz"</div>
      </div>
      <FrequencyLine
        site={site}
        strays={@strays}
        hits={@hits}
        span={shown}
        on.zoom={@chosen = around(value, shown.size() / 4)}
      />
    </div>
    <div class="row legend">
      <span class="key is-transmit">"Transmit"</span>
      <span class="key is-stray">"Stray signal"</span>
      <span class="key is-receive">"Receive"</span>
      <span class="key is-clash">"Clash"</span>
      if not site.mast.details.is_strict { <span class="key is-warning">"Warning"</span> }
      <span class="key is-spare">"Unused channel"</span>
      <button
        class="ghost small end"
        aria-expanded={@is_listing}
        on.click={@is_listing = not @is_listing}
      >
        "{in_view.size + hits_in_view.size} of {@strays.size + @hit_signals.size} stray signals in view"
        <Icon name={if @is_listing { icons.chevron_up } else { icons.chevron_down }}/>
      </button>
    </div>
    if @is_listing {
      <StrayTable strays={in_view} hits={hits_in_view} radios={site.lineup}/>
    }
  </figure>
}

// The cluster that has the first deafened receiver, or the radio on trial, or the most radios.
fn usual_span(site: Survey, tunings: [Tuning], bands: [Band]) -> Span? {
  spans = spectrum.clusters(bands)
  found = if site.trial is some(trial) {
    trial.found.value.clashes + trial.found.value.warnings.named
  } else {
    site.found.value.clashes + site.found.value.warnings.named
  }

  focus = match (found.first(), site.trial) {
    (some(clash), _) => clash.bands(tunings).1
    (none, some(trial)) => trial.channel.details.tuning.transmit_band()
    (none, none) => return spans.max_by(span => bands.count(band => span.shows(band)))
  }

  spans.first_where(span => span.shows(focus))
}

view Controls(bands: [Band], strays: [spectrum.Stray], span: Span, on.choose: Span) {
  live whole = spectrum.covering(bands + strays.map(it => it.band)) else span

  fn pan(direction: Int) {
    on.choose(around(span.center() + direction * span.size() / 3, span.size()))
  }

  fn resize(size: Int) { on.choose(around(span.center(), size)) }

  <div class="segmented" role="group" aria-label="Frequencies to show">
    for at, cluster in spectrum.clusters(bands) key at {
      <button class="small" aria-pressed={span == cluster} on.click={on.choose(cluster)}>
        {cluster.label()}
      </button>
    }
    <button class="small" aria-pressed={span == @whole} on.click={on.choose(@whole)}>"All"</button>
  </div>
  <div role="group" aria-label="Pan and zoom">
    <Tool label="Lower frequencies" on.click={pan(-1)}><Icon name={icons.chevron_left}/></Tool>
    <Tool label="Zoom out" on.click={resize(span.size() * 2)}><Icon name={icons.zoom_out}/></Tool>
    <Tool label="Zoom in" on.click={resize(span.size() / 2)}><Icon name={icons.zoom_in}/></Tool>
    <Tool label="Higher frequencies" on.click={pan(1)}><Icon name={icons.chevron_right}/></Tool>
  </div>
}

view Tool(label: Str, children: view(), ...button) {
  <button class="ghost icon small" aria-label={label} data-tip="{label}" ...>children()</button>
}
