import ../share/signals { tuned }

// Its id is its transmit frequency.
fn channel(transmit: Int, is_permitted: Bool = true) -> Channel {
  tuning = tuned(transmit, transmit + 6_500)
  Channel { id: "{transmit}", details: channels.Details { name: "Any", tuning, is_permitted } }
}

fn suggested(plan: [Channel]) -> List<Text> {
  radios = [tuned(453_000, 459_500), tuned(456_000, 462_500)]
  suggest(radios, plan, 452.5).map(it => it.id)
}

test "the five nearest clean channels are suggested, from either side" {
  plan =
    [455_000, 452_800, 451_000, 452_525, 452_400, 452_700, 452_100, 453_000].map(it => channel(it))
  expect suggested(plan) == ["452400", "452700", "452800", "452100", "451000"]
}

test "nothing is suggested if every channel clashes or is withdrawn" {
  expect suggested([channel(452_500), channel(452_700, is_permitted: false)]).is_empty()
  expect suggested([]).is_empty()
}
