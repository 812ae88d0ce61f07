// The clashes and the warnings that a mast has already. No change leaves a clash, but a register
// that an older release saved can have some until it's mended.
import ../share/clashes { Clash }
import ../share/signals { Tuning }
import ../share/three_way { Hits }
import ./state { State }
import ./validity

// `clash_count` includes the three-way hits that there were too many to name.
pub data Standing { clashes: List<Clash>, clash_count: Int, warnings: Hits }

pub fn on(db: State, mast_id: Str) -> Standing {
  claim (result.clash_count == 0) == validity.is_clean(db, mast_id)
  claim result.is_that_of(db.tunings_of(mast_id), validity.is_strict(db, mast_id))

  tunings = db.tunings_of(mast_id)
  spec ids = db.radios_on(mast_id).map(((id, _)) => id)
  proof validity.list_decides(validity.tunings_on(db, mast_id), ids, tunings)
  proof clashes.clean_means_no_clash(tunings)
  (found, hits) = (clashes.find(tunings), three_way.find(tunings))
  (clashing, warnings) = if db.is_strict(mast_id) { (hits, Hits {}) } else { (Hits {}, hits) }
  spec (others, named) = (found, clashing.named)
  standing = Standing {
    clashes: found + clashing.named,
    clash_count: found.size + clashing.count,
    warnings,
  }

  prove standing.clashes[..others.size] == others and standing.clashes[others.size..] == named
  prove standing.has_hits_from(others.size, tunings, db.is_strict(mast_id))
  standing
}

// It has just the clashes among these radios, once each. Their hits are its warnings or, on a
// strict mast, more clashes.
pub spec fn Standing.is_that_of(self, tunings: [Tuning], strictly: Bool) -> Bool {
  opaque

  any at in 0..=@clashes.size { @has_hits_from(at, tunings, strictly) }
}

spec fn Standing.has_hits_from(self, at: Int, tunings: [Tuning], strictly: Bool) -> Bool {
  others = @clashes[..at]
  clashing = Hits { count: @clash_count - at, named: @clashes[at..] }
  clashes.has_no_repeats(others)
    and every clash: Clash { others.has(clash) == clashes.has_clash(tunings, clash) }
    and if strictly {
      clashing.are_those_of(tunings, none) and @warnings == Hits {}
    } else {
      @warnings.are_those_of(tunings, none) and clashing == Hits {}
    }
}
