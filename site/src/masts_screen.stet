// The first screen, which has a card for each mast.
import icons { Icon }
import text_search
import ../../src/account
import ../../src/masts { Mast }
import ../../src/survey { Summary }
import ./layout { Shell }
import ./mast_dialogs { AddMastDialog }
import ../../src/sample

view MastsScreen(edit search: Text = "") at "/" in Shell {
  live all_masts = await Server.survey.of_all_masts()
  live is_engineer = await Server.account.is_engineer()
  live found = @all_masts.filter(it => matches(it.mast, @search))
  var is_adding = false

  <title>"Masts"</title>
  <header>
    <hgroup><h1>"Masts"</h1><p>"Choose a mast to try a radio on it."</p></hgroup>
    <div>
      <input type="search" aria-label="Find a mast" placeholder="Find a mast" value={edit @search}/>
    </div>
    if @is_engineer {
      <button class="primary" on.click={@is_adding = true}>
        <Icon name={icons.plus}/>"Add mast"
      </button>
    }
  </header>
  if @all_masts.is_empty() {
    <NoMasts is_engineer={@is_engineer}/>
  } else if @found.is_empty() {
    <p class="empty">"No mast matches that."</p>
  }
  <ul class="mast-cards">
    for summary in @found key summary.mast.id { <MastCard summary={summary}/> }
  </ul>
  if @is_adding { <AddMastDialog on.close={@is_adding = false}/> }
}

fn matches(mast: Mast, search: Str) -> Bool {
  text_search.contains("{mast.details.name} {mast.details.location}", search)
}

view MastCard(summary: Summary) {
  live details = summary.mast.details

  <li>
    <a class="card" href="/masts/{summary.mast.id}">
      <div class="heading">
        <span class="emblem"><Icon name={icons.radio_tower}/></span>
        <hgroup><h2>{@details.name}</h2><p>{@details.location}</p></hgroup>
      </div>
      <div class="row">
        <span class="badge">{summary.radio_count.with_noun("radio", "radios")}</span>
        if summary.my_radio_count > 0 {
          <span class="badge primary">"{summary.my_radio_count} yours"</span>
        }
        if @details.is_strict { <span class="badge">"Strict"</span> }
        if summary.clash_count > 0 {
          <span class="badge clashing">{summary.clash_count.with_noun("clash", "clashes")}</span>
        }
        if summary.warning_count > 0 {
          <span class="badge caution">
            {summary.warning_count.with_noun("warning", "warnings")}
          </span>
        }
      </div>
      <div>
        <small class="room">
          if summary.is_full {
            "Full"
          } else {
            "{summary.clean_count} of {summary.channel_count.with_noun("channel", "channels")} clean"
          }
        </small>
        <div class="gauge">
          <div style.width="{100 * summary.clean_count / max(1, summary.channel_count)}%"></div>
        </div>
      </div>
    </a>
  </li>
}

view NoMasts(is_engineer: Bool) {
  <div class="empty">
    <Icon name={icons.radio_tower}/>
    <h2>"No masts are listed yet."</h2>
    if is_engineer {
      <p>"Add your masts and channels, and then invite your installers. Or look around first."</p>
      <button on.click={await Server.sample.load()}>"Load a sample register"</button>
    } else {
      <p>"They'll be here as soon as an engineer adds them."</p>
    }
  </div>
}
