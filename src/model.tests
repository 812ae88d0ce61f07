// Plays generated changes on the real server and on a plain model, and compares them after each.
// The model is written from NOTES.md, and shares none of the server's arithmetic.
import server/scenarios
import ../share/signals { tuned }
import ./hill { Hill, set_up_empty }
import ./main { play }
import ./marks { Status }
import ./state
import ./survey

// These are so few, and so close together, that changes often meet and clash. All are in kilohertz.
data Setting { transmit: Int, receive: Int, width: Int, is_permitted: Bool = true }

const first_plan: List<Setting> = [
  Setting { transmit: 453_000, receive: 459_500, width: 25 },
  Setting { transmit: 456_000, receive: 462_500, width: 25 },
  Setting { transmit: 452_400, receive: 459_050, width: 25 },  // The first two just reach this.
  Setting { transmit: 453_025, receive: 459_200, width: 25 },  // This touches the first.
  Setting { transmit: 459_526, receive: 470_000, width: 25 },  // This just misses its receiver.
  Setting { transmit: 150_000, receive: 156_000, width: 12 },  // This mixes below zero.
]

// These make three-way hits, some by just a kilohertz, and no other clashes.
const three_way_plan: List<Setting> = [
  Setting { transmit: 453_000, receive: 459_550, width: 25 },  // The first three just reach this.
  Setting { transmit: 456_100, receive: 470_000, width: 25 },
  Setting { transmit: 456_400, receive: 469_151, width: 25 },  // One mix just misses this.
  Setting { transmit: 440_000, receive: 459_480, width: 25 },
  Setting { transmit: 150_000, receive: 155_450, width: 25 },  // The last two mix below zero.
  Setting { transmit: 151_000, receive: 155_100, width: 25 },
]

type ChannelNumber = Int where 0 <= it < 6
type RadioNumber = Int where 0 <= it < 6
type NewWidth = Int where 23 <= it <= 27

type Step =
  | place(RadioNumber, ChannelNumber)  // This adds the radio, or moves it if it's there.
  | remove(RadioNumber)
  | revise(ChannelNumber, NewWidth, is_permitted: Bool)
  | switch(is_strict: Bool)  // This is for Hill. Quarry is always standard.

// `channel_of` has each radio that's up. Radios 0 to 3 are on Hill, and the others on Quarry.
data Model { plan: List<Setting>, channel_of: Map<Int, Int> = Map(), is_strict: Bool = false }

fn is_on_hill(radio: Int) -> Bool { radio < 4 }

// The edges of a channel, in half kilohertz.
fn edges(center: Int, width: Int) -> (Int, Int) { (2 * center - width, 2 * center + width) }

fn meet(a: (Int, Int), b: (Int, Int)) -> Bool { a.0 <= b.1 and b.0 <= a.1 }

fn harms(a: Setting, b: Setting, victim: Setting) -> Bool {
  (first, second) = (edges(a.transmit, a.width), edges(b.transmit, b.width))
  (low, high) = (2 * first.0 - second.1, 2 * first.1 - second.0)
  heard = edges(victim.receive, victim.width)
  (first.0 < second.1 and second.0 < first.1)
    or meet(first, edges(b.receive, b.width))
    or meet((low, high), heard)
    or meet((-high, -low), heard)
}

fn hits(a: Setting, b: Setting, c: Setting, victim: Setting) -> Bool {
  (first, second, third) =
    (edges(a.transmit, a.width), edges(b.transmit, b.width), edges(c.transmit, c.width))
  (low, high) = (first.0 + second.0 - third.1, first.1 + second.1 - third.0)
  heard = edges(victim.receive, victim.width)
  meet((low, high), heard) or meet((-high, -low), heard)
}

// The four radios in each three-way hit. Only Hill has enough radios for one.
fn Model.all_hits(self) -> List<[Int; 4]> {
  up = [0, 1, 2, 3].filter(radio => @channel_of.has(radio))
  var found = List<[Int; 4]>()
  for a in up {
    for b in up.filter(it => it > a) {
      for c in up.filter(it => it != a and it != b) {
        for victim in up {
          if hits(@setting(a), @setting(b), @setting(c), @setting(victim)) {
            found.push([a, b, c, victim])
          }
        }
      }
    }
  }

  found
}

fn Model.setting(self, radio: Int) -> Setting {
  @plan[@channel_of.get(radio) else panic("it's up")]
}

fn Model.has_clash(self) -> Bool {
  if @is_strict and not @all_hits().is_empty() { return true }
  for a, first in @channel_of {
    for b, second in @channel_of {
      for victim, third in @channel_of {
        share_a_mast = is_on_hill(a) == is_on_hill(b) and is_on_hill(a) == is_on_hill(victim)
        if a != b and share_a_mast and harms(@plan[first], @plan[second], @plan[third]) {
          return true
        }
      }
    }
  }

  false
}

// Returns none if the step has to be refused.
fn Model.after(self, step: Step) -> Model? {
  var next = copy self
  match step {
    :place(_, channel) if not @plan[channel].is_permitted => return none
    :place(radio, channel) => next.channel_of[radio] = channel
    :remove(radio) => _ = next.channel_of.swap_remove(radio)
    :revise(channel, width, is_permitted) => next.plan[channel] = Setting {
      ..@plan[channel],
      width,
      is_permitted,
    }
    :switch(is_strict) => next.is_strict = is_strict
  }

  if next.has_clash() { none } else { next }
}

// How many warnings the radio would take part in. One that would be refused has none.
fn Model.warnings(self, radio: RadioNumber, channel: ChannelNumber) -> Int {
  next = @after(:place(radio, channel)) else return 0
  next.all_hits().count(hit => hit.has(radio))
}

// The permitted channels' marks, by name, for adding or moving this radio.
fn Model.marks(self, radio: RadioNumber) -> Map<Text, Status> {
  var found = Map<Text, Status>()
  for channel, setting in @plan {
    if not setting.is_permitted { continue }
    is_used =
      @channel_of.any((other, used) => used == channel and is_on_hill(other) == is_on_hill(radio))
    is_refused = @after(:place(radio, channel)) is none
    found["{channel}"] = if is_used { :in_use } else if is_refused { :clash } else { :clean }
  }

  found
}

// Puts the channels that are offered in order, with where each usual one is used. Every radio is
// Ann's.
fn Model.suggestions(self, radio: Int, tried: Int, offered: [Text]) -> List<(Text, List<Text>)> {
  var usual = List<(Text, List<Text>)>(), others = List<(Text, List<Text>)>()
  by_distance = List
    .filled_by(
      6,
      at => ((@plan[at].transmit - @plan[tried].transmit).abs(), @plan[at].transmit, at),
    )
    .sorted()
  for (distance, _, channel) in by_distance {
    if not offered.has("{channel}") { continue }
    is_used_elsewhere =
      @channel_of.any((other, used) => used == channel and is_on_hill(other) != is_on_hill(radio))
    if is_used_elsewhere and distance <= 10_000 {
      usual.push(("{channel}", [if is_on_hill(radio) { "Quarry" } else { "Hill" }]))
    } else {
      others.push(("{channel}", []))
    }
  }

  usual + others
}

fn mast_of(site: Hill, radio: Int) -> Text {
  if is_on_hill(radio) { site.id } else { site.quarry_id }
}

fn send(site: Hill, model: Model, step: Step) {
  match step {
    :place(radio, channel) if model.channel_of.has(radio) =>
      site.ann.send(site.moving("{radio}", "{channel}"))
    :place(radio, channel) =>
      site.ann.send(site.adding("{radio}", "{channel}", mast_id: mast_of(site, radio)))
    :remove(radio) => if model.channel_of.has(radio) { site.ann.send(site.removing("{radio}")) }
    :revise(channel, width, is_permitted) => site.edit_channel("{channel}", it => {
      it.tuning.width = width
      it.is_permitted = is_permitted
    })
    :switch(is_strict) => site.make_strict(is_strict: is_strict)
  }
}

fn expect_same_screen(site: Hill, model: Model, radio: RadioNumber, tried: ChannelNumber) {
  moving_id = if model.channel_of.has(radio) { site.radio("{radio}").radio.id } else { "" }
  screen = site.ann.send(
    Server.survey.of_mast(mast_of(site, radio), site.channel("{tried}").id, moving_id)
  )
  marks = model.marks(radio)
  expect Map.of(screen.choices, it => (Text(it.channel.details.name), it.status)) == marks
  warned = List
    .filled_by(6, channel => channel)
    .filter(channel => marks.get("{channel}") == :clean and model.warnings(radio, channel) > 0)
    .map(channel => "{channel}")
  expect screen.choices
      .filter(it => it.has_warning)
      .map(it => Text(it.channel.details.name))
      .sorted()
    == warned
  expect screen.found.value.warnings.count
    == if is_on_hill(radio) { model.all_hits().size } else { 0 }
  expect (screen.trial is not none) == model.plan[tried].is_permitted

  trial = screen.trial else return
  is_clean = model.after(:place(radio, tried)) is not none
  expect trial.found.value.clashes.is_empty() == is_clean
  expect trial.found.value.warnings.count == model.warnings(radio, tried)

  // With six channels, there's room to suggest every clean one.
  offered = marks.keys().filter(
    name => marks.get(name) == :clean
      and (not is_clean or (model.warnings(radio, tried) > 0 and not warned.has(name)))
  )
  expect trial.suggestions.map(it => (Text(it.channel.details.name), it.used_on))
    == model.suggestions(radio, tried, offered)
}

// Each step is followed by a trial.
data Turn { step: Step, radio: RadioNumber, tried: ChannelNumber }

test "the server accepts, refuses, marks and suggests just what a plain model does" (
  first_channels: [ChannelNumber; 6],
  turns: [Turn; 8],
) with scenarios {
  set_time_limit(5m)
  compare(first_plan, first_channels, turns)
}

test "it does so too where three-way hits are common, and Hill may start strict" (
  is_strict: Bool,
  first_channel: ChannelNumber,
  turns: [Turn; 8],
) with scenarios {
  set_time_limit(5m)

  // The first radios are on different channels, so that most of them go up.
  first_channels = List.filled_by(6, radio => ChannelNumber((first_channel + radio) % 6))
  compare(three_way_plan, first_channels, turns, is_strict: is_strict)
}

fn compare(
  plan: [Setting],
  first_channels: [ChannelNumber],
  turns: [Turn],
  is_strict: Bool = false,
) {
  play(() => {
    site = set_up_empty(List.filled_by(6, at => {
      Setting { transmit, receive, width, .. } = plan[at]
      (state.Name("{at}"), tuned(transmit, receive, width))
    }))

    site.make_strict(is_strict: is_strict)
    var model = Model { plan, is_strict }
    filling = List.filled_by(6, radio => Turn {
      step: :place(radio, first_channels[radio]),
      radio,
      tried: radio,
    })

    for turn in filling + turns {
      if model.after(turn.step) is some(next) {
        send(site, model, turn.step)
        model = next
      } else {
        expect send(site, model, turn.step) fails e
          and (e.code == "clash" or e.message.contains("has been withdrawn"))
      }

      expect site.saved().sorted()
        == model.channel_of.map((radio, channel) => "{radio} on {channel}").sorted()
      expect_same_screen(site, model, turn.radio, turn.tried)
    }
  })
}
