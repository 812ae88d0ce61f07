test "names in any script are readable, even with the joiners that they need" {
  expect is_readable(
    each("7", " Taxi ", "Café\u{a0}№ 2", "港口", "מונית", "تاکسی\u{200c}ها", "👩\u{200d}🚒", "#")
  )
}

test "a name that shows nothing isn't readable" {
  blank = each("", " ", "\u{200b}", "\u{200d}", "\u{ad}", "\u{3164}", "\u{2800}", "\u{fe0f}")
  expect not is_readable(each(blank, "{blank} {blank}"))
}

test "nor is one that breaks a line or changes its direction" {
  hidden = each("\n", "\u{0}", "\u{2028}", "\u{202b}", "\u{202e}", "\u{2067}")
  expect not is_readable(each("{hidden}Taxi", "Ta{hidden}xi", "Taxi{hidden}"))
}
