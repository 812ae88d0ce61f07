// What a mast's radios do to each other. clashes.stet and three_way.stet each have a search, and
// only this file puts the two together: a three-way hit is a clash on a strict mast, and a warning
// on a standard one. Each radio is known by its position in a list.
import ./clashes { Clash }
import ./signals { Tuning }
import ./three_way { Hits, has_hit, is_allowed }

// The three-way hits come last in `clashes`, and `clash_count` includes those that there were too
// many to name.
pub data Findings { clashes: List<Clash>, clash_count: Int, warnings: Hits }

// `tried` is the position of the radio on trial, if there is one. A trial has all of the clashes,
// since any of them would have the radio refused. But it only has the warnings that its radio takes
// part in, and none if it clashes.
pub fn among(radios: [Tuning], is_strict: Bool, tried: Int? = none) -> Findings {
  claim result.are_those_of(radios, is_strict, tried)

  found = clashes.find(radios)
  clashing = if is_strict { three_way.find(radios) } else { Hits {} }
  has_warnings = not is_strict and (tried is none or found.is_empty())
  spec (others, named) = (found, clashing.named)
  all = Findings {
    clashes: found + clashing.named,
    clash_count: found.size + clashing.count,
    warnings: if has_warnings { three_way.find(radios, tried) } else { Hits {} },
  }

  prove all.clashes[..others.size] == others and all.clashes[others.size..] == named
  prove all.has_hits_from(others.size, radios, is_strict, tried)
  all
}

// This is quicker, for a caller that needs no warnings. It only looks for three-way hits, which is
// the slow search, if one would be the first clash.
pub fn first_clash(radios: [Tuning], is_strict: Bool) -> Clash? {
  claim (result is none) == is_allowed(radios, is_strict)
  claim if result is some(clash) { clashes.happens(radios, clash) }

  proof clashes.clean_means_no_clash(radios)
  if clashes.find(radios).first() is some(clash) { return clash }
  if is_strict { three_way.find(radios).named.first() } else { none }
}

// ## What has to be found

// It has just the clashes among these radios, once each, and just the warnings.
pub spec fn Findings.are_those_of(self, radios: [Tuning], is_strict: Bool, tried: Int?) -> Bool {
  opaque

  any at in 0..=@clashes.size { @has_hits_from(at, radios, is_strict, tried) }
}

// The clashes before `at` are those that any mast would have, and the rest are three-way hits.
spec fn Findings.has_hits_from(
  self,
  at: Int,
  radios: [Tuning],
  is_strict: Bool,
  tried: Int?,
) -> Bool {
  others = @clashes[..at]
  hits = Hits { count: @clash_count - at, named: @clashes[at..] }
  clashes.has_no_repeats(others)
    and every clash: Clash { others.has(clash) == clashes.has_clash(radios, clash) }
    and has_the_hits_if(is_strict, hits, radios, none)
    and has_the_hits_if(
      not is_strict and (tried is none or others.is_empty()),
      @warnings,
      radios,
      tried,
    )
}

spec fn has_the_hits_if(are_wanted: Bool, hits: Hits, radios: [Tuning], involving: Int?) -> Bool {
  if are_wanted { hits.are_those_of(radios, involving) } else { hits == Hits {} }
}

// ## What follows

pub proof fn give_the_verdict(found: Findings, radios: [Tuning], is_strict: Bool, tried: Int?) {
  require radios.size <= Size.max_items() and found.are_those_of(radios, is_strict, tried)
  claim found.clashes.is_empty() == is_allowed(radios, is_strict)
  claim (found.clash_count == 0) == is_allowed(radios, is_strict)
  claim if tried is not none {
    (found.warnings.count > 0) == (found.clashes.is_empty() and has_hit(radios, tried))
  }

  clashes.clean_means_no_clash(radios)
  three_way.count_decides(radios, tried)
  three_way.count_decides(radios, none)
  if tried is some(position) { three_way.own_hit_is_a_hit(radios, position) }
  prove every at in 1..=found.clashes.size { found.clashes[..at].has(found.clashes[0]) }
}
