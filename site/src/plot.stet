// What the frequency line draws of a mast's stray signals, clashes and warnings.
import ../../share/clashes { Clash }
import ../../share/lineup { Mounted }
import ../../share/signals { Band, Tuning }
import ../../share/spectrum { Stray }
import ../../src/survey { Survey }

const most_clash_lines = 100  // A very wide channel can cause thousands, which would be a blur.

pub data Signal { stray: Stray, is_clash: Bool, is_warning: Bool, is_faded: Bool }

// A clash or a warning, whose parts are joined by lines. Each has its own tunings, since the mast's
// warnings have a moving radio on its old channel.
pub data Link {
  clash: Clash,
  tunings: List<Tuning>,
  is_warning: Bool = false,
  is_faded: Bool = false,
}

pub data Plot {
  signals: List<Signal>,  // Every two-way one, and then the three-way ones whose hits are named.
  links: List<Link>,      // The last is drawn on top.
  focus: Band?,           // What the first clash or warning lands on, or else the channel on trial.
}

// A trial's clashes and warnings take the place of the mast's, but for the mast's own warnings,
// which stay and are faded.
pub fn Plot.of(site: Survey) -> Plot {
  tunings = site.lineup.map(it => it.tuning)
  found = (site.trial?.found else site.found).value
  pairs = found.clashes.filter(it => it is not :three_way(_, _, _, _))
  var hits = found.clashes[pairs.size..].map(clash => Link { clash, tunings })
    + found.warnings.named.map(clash => Link { clash, tunings, is_warning: true })
  if site.trial is not none { hits += faded_warnings(site) }

  first = if found.clashes.is_empty() {
    found.warnings.named.first()
  } else {
    found.clashes.first()
  }

  Plot {
    signals: two_way_signals(tunings, pairs, site.trial?.position)
      + three_way_signals(hits, site.lineup),
    links: pairs[..min(pairs.size, most_clash_lines)].map(clash => Link { clash, tunings })
      + hits.reversed(),
    focus: if first is some(clash) {
      clash.bands(tunings).1
    } else {
      site.trial?.channel.details.tuning.transmit_band()
    },
  }
}

fn faded_warnings(site: Survey) -> List<Link> {
  tunings = site.radios.map(it => it.mounted.tuning)
  site.found.value.warnings.named.map(clash => Link {
    clash,
    tunings,
    is_warning: true,
    is_faded: true,
  })
}

// During a trial, those that it has no part in are faded.
fn two_way_signals(tunings: [Tuning], found: [Clash], tried: Int?) -> List<Signal> {
  clashing = Set.of(found.filter(it => it is :mix(_, _, _)).map(it => it.pair()))
  spectrum.strays(tunings).map(stray => {
    :two_way(a, b) = stray.sources else panic("these are the two-way ones")
    is_faded = tried is some(at) and at != a and at != b
    Signal { stray, is_clash: clashing.has((a, b)), is_warning: false, is_faded }
  })
}

// One signal may hit several receivers, and is drawn as its first hit is.
fn three_way_signals(hits: [Link], radios: [Mounted]) -> List<Signal> {
  var kept = List<Signal>(), seen = Set<(Text, Band)>()
  for Link { clash, tunings, is_warning, is_faded } in hits {
    stray = Stray.behind(clash, tunings) else panic("a hit has a signal")
    key = (stray.named_sum(radios), stray.band)
    if seen.has(key) { continue }
    seen.add(key)
    kept.push(Signal { stray, is_clash: not is_warning, is_warning, is_faded })
  }

  kept
}
