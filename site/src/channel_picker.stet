// Every permitted channel, marked with how it would do on this mast.
import icons { Icon }
import text_search
import ../../share/direction { isolated }
import ../../src/marks { Choice, Status }
import ../../src/survey { Survey }

table label(status: Status, has_warning: Bool) -> Str {
  :clean   | false => "clean"
  :clean   | true  => "clean, with a warning"
  :clash   | _     => "would clash"
  :in_use  | _     => "in use"
  :no_room | _     => "no clash, but the mast is full"
}

pub view ChannelPicker(site: Survey, on.pick: Text, on.cancel) {
  var search = ""
  var only_clean = false
  live found =
    site.choices.filter(it => matches(it, @search) and (it.status is :clean or not @only_clean))
  live clean_count = site.choices.count(it => it.status is :clean)

  <div class="card stack picker">
    <div class="row">
      <hgroup>
        <h2>
          if site.moving is some(moving) {
            "Move {isolated(moving.radio.name)}"
          } else {
            "Try a radio"
          }
        </h2>
        if not site.is_full {
          <p>"{@clean_count} of {site.choices.size.with_noun("channel", "channels")} clean"</p>
        }
      </hgroup>
      if site.trial is not none or site.moving is not none {
        <button class="ghost small end" on.click={on.cancel()}>
          <Icon name={icons.x}/>"End trial"
        </button>
      }
    </div>
    if site.is_full {
      <p class="alert warning">"This mast is full at {site.radios.size} radios."</p>
    }
    <div class="row">
      <input
        type="search"
        aria-label="Find a channel"
        placeholder="Name or frequency"
        value={edit @search}
      />
      <label><input type="checkbox" role="switch" checked={edit @only_clean}/>"Only clean"</label>
    </div>
    if site.choices.is_empty() {
      <p class="empty">"No channels are permitted yet. An engineer lists them under Channels."</p>
    } else if @found.is_empty() {
      <p class="empty">"No channel matches that."</p>
    }
    <div class="chips scrolling">
      for choice in @found key choice.channel.id {
        <ChannelChip
          choice={choice}
          aria-pressed={site.trial?.channel.id == choice.channel.id}
          on.click={on.pick(choice.channel.id)}
        />
      }
    </div>
  </div>
}

fn matches(choice: Choice, search: Str) -> Bool {
  details = choice.channel.details
  text_search.contains("{details.name} {details.tuning.transmit} {details.tuning.receive}", search)
}

fn usual_mark(masts: [Text]) -> Text? {
  first = try masts.first()
  if masts.size == 1 {
    "used on {isolated(first)}"
  } else {
    "used on {isolated(first)} and {masts.size - 1} more"
  }
}

// `used_on` is for a suggestion that's one of the installer's usual channels.
pub view ChannelChip(choice: Choice, verb: Str = "Try", used_on: [Text] = [], ...button) {
  live details = choice.channel.details
  live usual = usual_mark(used_on)
  live mark = label(choice.status, choice.has_warning) + (@usual.map(it => ", {it}") else "")

  <button
    type="button"
    class="plain channel is-{choice.status.name}"
    class.has-warning={choice.has_warning}
    aria-label="{verb} {@details.name}, {@mark}"
    data-tip="{isolated(@details.name)}: {@mark}"
    ...
  >
    <strong>{@details.name}</strong>
    match choice.status {
      :clean => <Icon name={if choice.has_warning { icons.triangle_alert } else { icons.check }}/>
      :clash => <Icon name={icons.zap}/>
      :in_use => <Icon name={icons.radio_tower}/>
      :no_room => <Icon name={icons.ban}/>
    }
    <small>"{@details.tuning.transmit}"</small>
    if @usual is some(usual) { <span class="used-on">{usual}</span> }
  </button>
}
