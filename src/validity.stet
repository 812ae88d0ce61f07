// What's always true of the saved register. It's stated over the rows themselves and uses no index,
// so a mistake in how the code gathers a mast's radios can't change its meaning.
import ../share/clashes { Clash }
import ../share/signals { Tuning, stray, three_way_stray }
import ../share/three_way
import ./state { State }

pub spec fn is_valid(db: State) -> Bool {
  all_are_listed(db) and all_are_clean(db) and installers_own_notes(db)
}

pub proof fn new_register_is_valid() { claim is_valid(State {}) }

spec fn all_are_listed(db: State) -> Bool {
  every id: Text {
    if db.radios.row(id) is some(radio) {
      db.masts.row(radio.mast_id) is not none and db.channels.row(radio.channel_id) is not none
    }
  }
}

spec fn installers_own_notes(db: State) -> Bool {
  every id: Text {
    if db.notes.row(id) is some(note) { db.radios.row(id)?.installer_id == note.owner }
  }
}

spec fn all_are_clean(db: State) -> Bool {
  every mast_id: Text { is_clean(db, mast_id) }
}

pub spec fn is_clean(db: State, mast_id: Str) -> Bool {
  opaque

  is_allowed(tunings_on(db, mast_id), is_strict(db, mast_id))
}

pub spec fn is_strict(db: State, mast_id: Str) -> Bool { db.masts.row(mast_id)?.is_strict == true }

// Three-way hits only count on a strict mast.
pub spec fn is_allowed(mast: SpecMap<Text, Tuning>, strictly: Bool) -> Bool {
  has_no_clash(mast) and not (strictly and has_hit(mast, none))
}

// The tuning of each radio on a mast, by the radio's id.
pub spec fn tunings_on(db: State, mast_id: Str) -> SpecMap<Text, Tuning> {
  opaque

  claim every id: Text { result.get(id) == tuning_on(db, mast_id, id) }

  tunings_among(db, mast_id, db.radios.contents().keys())
}

spec fn tunings_among(db: State, mast_id: Str, ids: [Text]) -> SpecMap<Text, Tuning> {
  claim every id: Text {
    result.get(id) == if ids.has(id) { tuning_on(db, mast_id, id) } else { none }
  }

  last = ids.last() else return SpecMap<Text, Tuning>()
  others = tunings_among(db, mast_id, ids[..ids.size - 1])
  if tuning_on(db, mast_id, last) is some(tuning) {
    others.with_entry(last, tuning)
  } else {
    others
  }
}

spec fn tuning_on(db: State, mast_id: Str, radio_id: Str) -> Tuning? {
  radio = try db.radios.row(radio_id)
  if radio.mast_id == mast_id { db.channels.row(radio.channel_id)?.tuning } else { none }
}

pub spec fn has_no_clash(mast: SpecMap<Text, Tuning>) -> Bool {
  opaque

  every a: Text {
    every b: Text {
      every victim: Text {
        a == b or not would_clash(mast.get(a), mast.get(b), mast.get(victim))
      }
    }
  }
}

spec fn would_clash(first: Tuning?, second: Tuning?, third: Tuning?) -> Bool {
  (some(source), some(other), some(victim)) = (first, second, third) else return false
  source.transmit_band().overlaps(other.transmit_band())
    or source.transmit_band().reaches(other.receive_band())
    or stray(source, other).reaches(victim.receive_band())
}

// Four radios, by their ids.
pub spec data Hit { first: Text, second: Text, subtracted: Text, victim: Text }

pub spec fn Hit.is_on(self, mast: SpecMap<Text, Tuning>) -> Bool {
  (some(a), some(b), some(c), some(victim)) = (
    mast.get(@first),
    mast.get(@second),
    mast.get(@subtracted),
    mast.get(@victim),
  ) else return false
  @first != @second
    and @first != @subtracted
    and @second != @subtracted
    and three_way_stray(a, b, c).reaches(victim.receive_band())
}

pub spec fn Hit.involves(self, radio_id: Text?) -> Bool {
  if radio_id is some(id) {
    id == @first or id == @second or id == @subtracted or id == @victim
  }
}

// With `involving`, only a hit that this radio takes part in counts.
pub spec fn has_hit(mast: SpecMap<Text, Tuning>, involving: Text?) -> Bool {
  opaque

  any hit: Hit { hit.is_on(mast) and hit.involves(involving) }
}

// ## From rows to lists

// Whether two lists have the id and the tuning of each of the mast's radios, just once.
pub spec fn lists_all(mast: SpecMap<Text, Tuning>, ids: [Text], tunings: [Tuning]) -> Bool {
  ids.size == tunings.size
    and every at, id in ids { mast.get(id) == tunings[at] }
    and every at, id in ids {
      every earlier in 0..at { ids[earlier] != id }
    }
    and every id: Text { mast.get(id) is none or ids.has(id) }
}

pub proof fn list_decides(mast: SpecMap<Text, Tuning>, ids: [Text], tunings: [Tuning]) {
  require lists_all(mast, ids, tunings)
  claim clashes.is_clean_as_standard(tunings) == has_no_clash(mast)
  claim three_way.has_hit(tunings, none) == has_hit(mast, none)

  list_has_the_hits(mast, ids, tunings, none)
  if has_no_clash(mast) {
    prove every a in 0..ids.size {
      every b in 0..ids.size {
        every victim in 0..ids.size {
          a == b or not would_clash(tunings[a], tunings[b], tunings[victim])
        }
      }
    } by {
      prove a == b or not would_clash(mast.get(ids[a]), mast.get(ids[b]), mast.get(ids[victim]))
    }
  }
}

pub proof fn list_has_the_hits(
  mast: SpecMap<Text, Tuning>,
  ids: [Text],
  tunings: [Tuning],
  at: Int?,
) {
  require lists_all(mast, ids, tunings) and if at is some(position) { 0 <= position < ids.size }
  claim three_way.has_hit(tunings, at) == has_hit(mast, id_at(ids, at))

  involving = id_at(ids, at)
  prove every clash: Clash {
    if three_way.is_sought(tunings, at, clash) { has_hit(mast, involving) }
  } by {
    if clash is :three_way(a, b, c, victim) and three_way.is_sought(tunings, at, clash) {
      hit = Hit { first: ids[a], second: ids[b], subtracted: ids[c], victim: ids[victim] }
      prove hit.is_on(mast) and hit.involves(involving)
    }
  }

  prove every hit: Hit {
    if hit.is_on(mast) and hit.involves(involving) { three_way.has_hit(tunings, at) }
  } by {
    if (ids.find(hit.first), ids.find(hit.second), ids.find(hit.subtracted), ids.find(hit.victim))
        is (some(a), some(b), some(c), some(victim)) {
      three_way.shows_a_hit(tunings, at, :three_way(min(a, b), max(a, b), c, victim))
    }
  }
}

spec fn id_at(ids: [Text], at: Int?) -> Text? { ids[try at] }

// A hit that one radio has no part in is there without it.
pub proof fn hit_is_new_or_old(before: SpecMap<Text, Tuning>, radio_id: Text, tuning: Tuning) {
  claim if has_hit(before.with_entry(radio_id, tuning), radio_id) {
    has_hit(before.with_entry(radio_id, tuning), none)
  } else {
    every hit: Hit {
      if hit.is_on(before.with_entry(radio_id, tuning)) { hit.is_on(before) }
    }
  }

  claim if has_hit(before.with_entry(radio_id, tuning), none) {
    has_hit(before, none) or has_hit(before.with_entry(radio_id, tuning), radio_id)
  }
}

// ## From one state to the next

// A mast can only gain a clash if one of its radios is new there, or has a new tuning, or if
// it has been made strict.
pub spec fn changed_masts_are_clean(before: State, after: State) -> Bool {
  every id: Text {
    if after.radios.row(id) is some(radio) {
      tuning_on(after, radio.mast_id, id) == tuning_on(before, radio.mast_id, id)
        or is_clean(after, radio.mast_id)
    }
  }
    and every mast_id: Text {
      is_strict(before, mast_id) or not is_strict(after, mast_id) or is_clean(after, mast_id)
    }
}

pub proof fn other_masts_stay_clean(before: State, after: State) {
  claim if all_are_clean(before) and changed_masts_are_clean(before, after) { all_are_clean(after) }

  if all_are_clean(before) and changed_masts_are_clean(before, after) {
    prove every mast_id: Text { is_clean(after, mast_id) } by {
      part_is_clean(tunings_on(after, mast_id), tunings_on(before, mast_id))
    }
  }
}

pub proof fn part_is_clean(part: SpecMap<Text, Tuning>, whole: SpecMap<Text, Tuning>) {
  claim if has_no_clash(whole)
      and every id: Text { part.get(id) is none or part.get(id) == whole.get(id) } {
    has_no_clash(part)
  }

  claim if has_hit(part, none)
      and every id: Text { part.get(id) is none or part.get(id) == whole.get(id) } {
    has_hit(whole, none)
  }
}
