// What a trial found, and the form that makes it real.
import calls { Seen }
import icons { Icon }
import widgets/toasts
import ../../share/direction { isolated }
import ../../share/spectrum { Span }
import ../../src/channels { Channel }
import ../../src/radios { Radio }
import ../../src/survey { Survey }
import ../../src/trials { Trial }
import ./channel_picker { ChannelChip }
import ./clash_list { ClashList }
import ./layout { Field, NoteField }

pub view Verdict(site: Survey, trial: Trial, on.pick: Text, on.show: Span, on.done) {
  live found = trial.found.value
  live has_clash = not @found.clashes.is_empty()
  live has_warning = @found.warnings.count > 0
  live is_clean = not @has_clash and not site.is_full

  <div
    class="card stack verdict"
    class.is-clean={@is_clean}
    class.is-clash={@has_clash}
    class.has-warning={@has_warning}
  >
    <Headline
      trial={trial}
      is_full={site.is_full}
      needs_mending={site.found.value.clash_count > 0}
    />
    if (@has_clash or @has_warning) and not site.is_full {
      <Suggestions site={site} trial={trial} on.pick={on.pick(value)}/>
    }
    if @has_warning {
      <h3>{@found.warnings.count.with_noun("warning", "warnings")}</h3>
      <ClashList
        key={trial.channel.id}
        radios={site.lineup}
        found={@found.warnings.named}
        count={@found.warnings.count}
        tried={trial.position}
        is_warning={true}
        on.show={on.show(value)}
      />
    }
    if @has_clash {
      <ClashList
        key={trial.channel.id}
        radios={site.lineup}
        found={@found.clashes}
        count={@found.clash_count}
        tried={trial.position}
        on.show={on.show(value)}
      />
    }
    if site.moving is some(moving) {
      if @is_clean {
        <MoveButton
          key={trial.channel.id}
          radio={moving.radio}
          channel={trial.channel}
          on.done={on.done()}
        />
      }
    } else {
      <AddForm
        mast_id={site.mast.id}
        channel={trial.channel}
        is_clean={@is_clean}
        on.done={on.done()}
      />
    }
  </div>
}

view Headline(trial: Trial, is_full: Bool, needs_mending: Bool) {
  live details = trial.channel.details
  live count = trial.found.value.clash_count
  live verb = if needs_mending { "leave" } else { "cause" }

  <hgroup role="status">
    <h2>
      if @count > 0 {
        <Icon name={icons.zap}/>
        "{isolated(@details.name)} would {@verb} {@count.with_noun("clash", "clashes")}"
      } else if is_full {
        <Icon name={icons.ban}/>"{isolated(@details.name)} has no clash, but the mast is full"
      } else if trial.found.value.warnings.count > 0 {
        <Icon name={icons.triangle_alert}/>"{isolated(@details.name)} is clean, with a warning"
      } else {
        <Icon name={icons.circle_check}/>"{isolated(@details.name)} is clean"
      }
    </h2>
    tuning = @details.tuning
    <p>"Transmit {tuning.transmit} MHz, receive {tuning.receive} MHz, {tuning.width} kHz wide"</p>
  </hgroup>
}

view Suggestions(site: Survey, trial: Trial, on.pick: Text) {
  live has_warning = trial.found.value.warnings.count > 0
  live has_usual = trial.suggestions.any(it => not it.used_on.is_empty())

  if trial.suggestions.is_empty() and @has_warning {
    <p class="muted">"No other channel is clean here with no warning."</p>
  } else if trial.suggestions.is_empty() and site.found.value.clash_count > 0 {
    <p class="alert warning">"No other channel is clean here while the mast has a clash."</p>
  } else if trial.suggestions.is_empty() {
    <p class="alert warning">
      "No other channel is clean here. Try another mast, or ask an engineer for more channels."
    </p>
  } else {
    <h3>
      if @has_usual { "Usual and nearest clean channels" } else { "Nearest clean channels" }
      if @has_warning { " with no warning" }
    </h3>
    <div class="chips suggestions">
      for suggestion in trial.suggestions key suggestion.channel.id {
        channel = suggestion.channel
        choice = site.choices.first_where(it => it.channel == channel)
          else panic("a suggestion is one of the choices")
        <ChannelChip
          choice={choice}
          verb="Switch to"
          used_on={suggestion.used_on}
          on.click={on.pick(channel.id)}
        />
      }
    </div>
  }
}

// This is hidden and not removed while there's a clash or no room, so that what's been typed is
// still there if someone else takes the channel or the last place first.
view AddForm(mast_id: Text, channel: Channel, is_clean: Bool, on.done) {
  var seen_channel: Seen<Channel>? = none

  <ChannelDecision key={channel.id} channel={channel} on.see={@seen_channel = value}/>
  <form
    hidden={not is_clean}
    on.submit={
      seen = @seen_channel else panic("it's set as the form is drawn")
      await Server.radios.add(mast_id, seen, form) catch refusal {
        if refusal.code != "clash" and refusal.code != "full" { fail refusal }

        // This form is about to be hidden, so the reason has to show somewhere else.
        return toasts.show(
          "Your radio wasn't added. {refusal.message}",
          kind: :error,
          duration: 30s,
        )
      }

      form.reset()
      toasts.show("Your radio has been added.", kind: :success)
      await on.done()
    }
  >
    <Field
      label="Radio name"
      name="name"
      placeholder="Such as Harbor taxis"
      required
      autocomplete="off"
    />
    <NoteField name="note"/>
    <button class="primary">"Add radio on {isolated(channel.details.name)}"</button>
  </form>
}

// The form stays from one channel to the next, to keep what's typed, and this starts over. So an
// edit to one channel doesn't stop another from being added.
view ChannelDecision(channel: Channel, on.see: Seen<Channel>) {
  live decision = calls.deciding_on(channel)

  task report {
    restart on channel

    on.see(@decision.seen)
  }
}

view MoveButton(radio: Radio, channel: Channel, on.done) {
  live radio_decision = calls.deciding_on(radio)
  live channel_decision = calls.deciding_on(channel)

  fn move() {
    await Server.radios.move(@radio_decision.seen, @channel_decision.seen)
    toasts.show("{isolated(radio.name)} has been moved.", kind: :success)
    await on.done()
  }

  if radio.channel_id == channel.id {
    <p class="muted">"{isolated(radio.name)} is on this channel now."</p>
  } else {
    <button class="primary" on.click={await move()}>
      "Move to {isolated(channel.details.name)}"
    </button>
  }
}
