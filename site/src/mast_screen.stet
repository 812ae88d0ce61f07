// One mast: what's on it, and a place to try a radio before adding it.
import icons { Icon }
import ../../share/spectrum { Span }
import ../../src/account
import ../../src/survey
import ./channel_picker { ChannelPicker }
import ./clash_list { ClashList }
import ./layout { Shell }
import ./mast_header { MastHeader }
import ./mast_history { MastHistory }
import ./radio_table { RadioTable }
import ./spectrum_card { SpectrumCard }
import ./verdict { Verdict }

// The trial is kept in the address, so that it can be sent to a colleague.
view MastScreen(
  id: Text,
  edit channel: Text = "",
  edit moving: Text = "",
) at "/masts/{id}" in Shell {
  live site = await Server.survey.of_mast(id, @channel, @moving)
  live is_engineer = await Server.account.is_engineer()
  live found = @site.found.value
  var span: Span? = none

  fn try_channel(channel_id: Str) { (@channel, @span) = (channel_id, none) }
  fn end_trial() { (@channel, @moving) = ("", "") }

  fn show(close_up: Span) {
    @span = close_up
    Window.scroll_into_view("spectrum")
  }

  <title>{@site.mast.details.name}</title>
  <MastHeader mast={@site.mast} may_change={@is_engineer}/>
  if @found.clash_count > 0 {
    <section class="card stack mast-clashes">
      <hgroup>
        <h2 class="is-clash">"{@found.clash_count.with_noun("clash", "clashes")} on this mast"</h2>
        <p>
          "Nothing can be added here until that's mended. Move or remove a radio in each clash."
        </p>
      </hgroup>
      <ClashList
        radios={@site.radios.map(it => it.mounted)}
        found={@found.clashes}
        count={@found.clash_count}
        tried={none}
        on.show={show(value)}
      />
    </section>
  }
  <SpectrumCard site={@site} chosen={edit @span}/>
  <div class="bench" id="try">
    <ChannelPicker site={@site} on.pick={try_channel(value)} on.cancel={end_trial()}/>
    <div class="result">
      if @site.trial is some(trial) {
        <Verdict
          site={@site}
          trial={trial}
          on.pick={try_channel(value)}
          on.show={show(value)}
          on.done={end_trial()}
        />
      } else if @site.notice is some(notice) {
        <div class="stack">
          <p class="alert warning">{notice}</p>
          <button on.click={end_trial()}>"Start again"</button>
        </div>
      } else {
        <Guide is_full={@site.is_full} is_strict={@site.mast.details.is_strict}/>
      }
    </div>
  </div>
  if @found.warnings.count > 0 {
    <section class="stack mast-warnings">
      <hgroup>
        <h2>"{@found.warnings.count.with_noun("warning", "warnings")} on this mast"</h2>
        <p>
          "Three transmitters can mix and deafen a receiver. That stops nothing on a standard mast."
        </p>
      </hgroup>
      <ClashList
        radios={@site.radios.map(it => it.mounted)}
        found={@found.warnings.named}
        count={@found.warnings.count}
        tried={none}
        is_warning={true}
        on.show={show(value)}
      />
    </section>
  }
  <section>
    <h2>"Radios on this mast"</h2>
    <RadioTable all={@site.radios} is_one_mast={true} empty="There are no radios here yet."/>
  </section>
  <MastHistory mast_id={id}/>
}

view Guide(is_full: Bool, is_strict: Bool) {
  <div class="stack guide">
    <h2>"Choose a channel to see what it would do here"</h2>
    <p class="muted">
      "Two transmitters can mix and make a stray signal, at twice one's frequency minus the other's. If that lands in a receiver's channel, the receiver is deafened."
    </p>
    <p class="muted">
      "Three can do the same, at two frequencies added, minus the third. "
      if is_strict {
        "This mast is strict, so that's a clash too."
      } else {
        "On this mast, that's only a warning."
      }
    </p>
    if is_full {
      <p class="row muted"><Icon name={icons.ban}/>"No clash, but the mast is full"</p>
    } else {
      <p class="row is-clean"><Icon name={icons.check}/>"Clean, and ready to use"</p>
      if not is_strict {
        <p class="row has-warning">
          <Icon name={icons.triangle_alert}/>"Clean, with a warning. Try it to see why"
        </p>
      }
    }
    <p class="row is-clash"><Icon name={icons.zap}/>"Would clash. Try it to see why"</p>
    <p class="row muted"><Icon name={icons.radio_tower}/>"Already in use on this mast"</p>
    <p class="muted">"Trying a channel saves nothing."</p>
  </div>
}
