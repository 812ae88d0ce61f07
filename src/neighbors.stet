// The radios that a channel is tried against. Every mark, count and suggestion gets them from here.
import ../share/findings
import ../share/signals { Tuning }
import ../share/three_way
import ./access
import ./state { State, max_radios_on_mast }
import ./validity { has_hit, is_allowed, is_strict, lists_all, tunings_on }

// A radio that's moving isn't among those `staying`, but its channel is still in use. It keeps its
// place too, so a mast is only ever full for a new radio.
pub data Neighbors {
  ids_in_use: List<Text>,
  staying: List<Tuning>,
  has_clash: Bool,  // Whether those clash among themselves, as they may in an old register.
  is_full: Bool,
  is_strict: Bool,
}

// `moving_id` is none for a new radio.
pub fn on(db: State, mast_id: Str, moving_id: Text?) -> Neighbors {
  claim result.are_those_on(db, mast_id, moving_id)
  claim result.has_clash != three_way.is_allowed(result.staying, result.is_strict)

  var radios = access.radios_on(db, mast_id)
  ids_in_use = radios.map(((_, radio)) => radio.channel_id)
  if radios.find_where(((id, _)) => id == moving_id) is some(at) { _ = radios.remove(at) }
  staying = radios.map(((_, radio)) => db.channel_of(radio).tuning)

  spec mast = tunings_on(db, mast_id)
  spec others = if moving_id is some(id) { mast.without(id) } else { mast }
  spec ids = radios.map(((id, _)) => id)
  prove lists_all(others, ids, staying)
  prove every radio_id: Text {
    every tuning: Tuning {
      if is_on_trial(db, moving_id, radio_id) { stand_in(staying, db, mast_id, radio_id, tuning) }
    }
  } by {
    if is_on_trial(db, moving_id, radio_id) {
      (tried, all_ids) = (mast.with_entry(radio_id, tuning), ids + [radio_id])
      validity.list_decides(tried, all_ids, staying + [tuning])
      validity.list_has_the_hits(tried, all_ids, staying + [tuning], staying.size)
    }
  }

  is_full = moving_id is none and db.radios.count_by(it => it.mast, mast_id) >= max_radios_on_mast
  strictly = db.is_strict(mast_id)
  has_clash = findings.first_clash(staying, strictly) is not none
  Neighbors { ids_in_use, staying, has_clash, is_full, is_strict: strictly }
}

pub spec fn Neighbors.are_those_on(self, db: State, mast_id: Str, moving_id: Text?) -> Bool {
  every channel_id: Text {
    @ids_in_use.has(channel_id) == is_in_use(db, mast_id, channel_id)
  }
    and @is_full == lacks_room(db, mast_id, moving_id)
    and @is_strict == is_strict(db, mast_id)
    and every radio_id: Text {
      every tuning: Tuning {
        if is_on_trial(db, moving_id, radio_id) {
          stand_in(@staying, db, mast_id, radio_id, tuning)
        }
      }
    }
}

// Trying a tuning against them is the same as saving it and checking the whole mast.
spec fn stand_in(
  staying: [Tuning],
  db: State,
  mast_id: Str,
  radio_id: Text,
  tuning: Tuning,
) -> Bool {
  three_way.is_allowed(staying + [tuning], is_strict(db, mast_id))
      == would_fit(db, mast_id, radio_id, tuning)
    and three_way.has_hit(staying + [tuning], staying.size)
      == would_take_part(db, mast_id, radio_id, tuning)
}

pub spec fn lacks_room(db: State, mast_id: Str, moving_id: Text?) -> Bool {
  moving_id is none and db.radios.rows_with(it => it.mast, mast_id).size() >= 60
}

pub spec fn is_in_use(db: State, mast_id: Str, channel_id: Str) -> Bool {
  any id: Text {
    db.radios.row(id) is some(radio) and radio.mast_id == mast_id and radio.channel_id == channel_id
  }
}

// A new radio may get any id that no other has.
pub spec fn is_on_trial(db: State, moving_id: Text?, radio_id: Text) -> Bool {
  if moving_id is some(id) { radio_id == id } else { db.radios.row(radio_id) is none }
}

// Whether the mast would have no clash with this radio on this tuning, and the rest as they are.
pub spec fn would_fit(db: State, mast_id: Str, radio_id: Text, tuning: Tuning) -> Bool {
  is_allowed(tunings_on(db, mast_id).with_entry(radio_id, tuning), is_strict(db, mast_id))
}

// Whether it would transmit or be deafened in a three-way hit there.
pub spec fn would_take_part(db: State, mast_id: Str, radio_id: Text, tuning: Tuning) -> Bool {
  has_hit(tunings_on(db, mast_id).with_entry(radio_id, tuning), radio_id)
}

pub proof fn saving_matches_trial(
  before: State,
  after: State,
  mast_id: Str,
  radio_id: Text,
  tuning: Tuning,
) {
  require every id: Text {
    tunings_on(after, mast_id).get(id)
      == if id == radio_id { some(tuning) } else { tunings_on(before, mast_id).get(id) }
  }

  require is_strict(after, mast_id) == is_strict(before, mast_id)
  claim validity.is_clean(after, mast_id) == would_fit(before, mast_id, radio_id, tuning)

  (saved, tried) =
    (tunings_on(after, mast_id), tunings_on(before, mast_id).with_entry(radio_id, tuning))
  validity.part_is_clean(saved, tried)
  validity.part_is_clean(tried, saved)
}
