// The first screen, which has a card for each mast.
import icons { Icon }
import text_search
import ../../src/account
import ../../src/masts { Mast }
import ./layout { Shell }
import ./mast_dialogs { AddMastDialog }
import ../../src/sample

view MastsScreen(edit search: Text = "") at "/" in Shell {
  live all_masts = await Server.masts.list()
  live is_engineer = await Server.account.is_engineer()
  live found = @all_masts.filter(mast => matches(mast, @search))
  var is_adding = false

  <title>"Masts"</title>
  <header>
    <hgroup><h1>"Masts"</h1><p>"Choose a mast to try a radio on it."</p></hgroup>
    <input type="search" aria-label="Find a mast" placeholder="Find a mast" value={edit @search}/>
    if @is_engineer {
      <button class="primary" on.click={@is_adding = true}>
        <Icon name={icons.plus}/>"Add mast"
      </button>
    }
  </header>
  if @all_masts.is_empty() {
    <NoMasts is_engineer={@is_engineer}/>
  } else if @found.is_empty() {
    <p class="empty">"No mast matches that."</p>
  }
  <ul class="mast-cards">
    for mast in @found { <MastCard mast={mast}/> }
  </ul>
  if @is_adding { <AddMastDialog on.close={@is_adding = false}/> }
}

fn matches(mast: Mast, search: Str) -> Bool {
  text_search.contains("{mast.details.name} {mast.details.location}", search)
}

view MastCard(mast: Mast) {
  <li>
    <a class="card stack" href="/masts/{mast.id}">
      <hgroup><h2>{mast.details.name}</h2><p>{mast.details.location}</p></hgroup>
    </a>
  </li>
}

view NoMasts(is_engineer: Bool) {
  <div class="empty">
    <Icon name={icons.radio_tower}/>
    <h2>"No masts are listed yet."</h2>
    if is_engineer {
      <p>"Add your masts and channels, and then invite your installers. Or look around first."</p>
      <button on.click={await Server.sample.load()}>"Load a sample register"</button>
    } else {
      <p>"They'll be here as soon as an engineer adds them."</p>
    }
  </div>
}
