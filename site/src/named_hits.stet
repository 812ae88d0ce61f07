// The three-way hits that a mast's screen names, as the frequency line needs them.
import ../../share/clashes { Clash }
import ../../share/lineup { Mounted }
import ../../share/signals { Band, Tuning }
import ../../src/survey { Survey }

// Each has its own tunings, since the mast's warnings have a moving radio on its old channel.
pub data NamedHit {
  clash: Clash,
  tunings: List<Tuning>,
  sum: Text,  // As in "Harbor + Ferry − Taxi".
  signal: Band,
  is_warning: Bool,
  is_faded: Bool,
}

// The trial's come first. During a trial, the warnings that the mast already has are faded.
pub fn on_screen(site: Survey) -> List<NamedHit> {
  saved = site.radios.map(it => it.mounted)
  standing = among(
    site.found.value.warnings.named,
    saved,
    is_warning: true,
    is_faded: site.trial is not none,
  )
  trial = site.trial else return among(site.found.value.clashes, saved) + standing
  among(trial.found.value.clashes, site.lineup)
    + among(trial.found.value.warnings.named, site.lineup, is_warning: true)
    + standing
}

fn among(
  found: [Clash],
  radios: [Mounted],
  is_warning: Bool = false,
  is_faded: Bool = false,
) -> List<NamedHit> {
  tunings = radios.map(it => it.tuning)
  found.filter_map(clash => {
    :three_way(a, b, c, _) = clash else return none
    (first, second, third) = (radios[a].label(), radios[b].label(), radios[c].label())
    sum = signals.three_way_sum(tunings[a], tunings[b], tunings[c], (first, second, third))
    NamedHit { clash, tunings, sum, signal: clash.bands(tunings).0, is_warning, is_faded }
  })
}

// One signal may hit several receivers.
pub fn one_for_each_signal(hits: [NamedHit]) -> List<NamedHit> {
  var kept = List<NamedHit>()
  for hit in hits {
    if not kept.any(it => it.sum == hit.sum and it.signal == hit.signal) { kept.push(hit) }
  }

  kept
}
