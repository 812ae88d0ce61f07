// What the screens share.
import avatar { Avatar }
import icons { Icon }
import router
import widgets/dialog
import widgets/menus
import widgets/toasts
import widgets/tooltips
import ../../src/account
import ./sign_in { SignInAgain }

// Goes around every screen.
pub view Layout(children: view()) {
  <title>"Channel Check"</title>
  if Server.session_ended { <SignInAgain/> }

  // An invisible screen keeps its typing and its scroll position.
  <div class.signed-out={Server.session_ended}>children()</div>

  // The last title wins, and the screen's may be private.
  if Server.session_ended { <title>"Sign in again"</title> }
}

// Goes around the screens that a visitor can reach.
pub view Entrance(children: view()) in Layout { <Branded>children()</Branded> }

pub view Branded(children: view()) {
  <main class="flow narrow entrance">
    <a class="brand" href="/"><Icon name={icons.radio_tower}/>"Channel Check"</a>
    children()
  </main>
}

// Goes around the screens that need an account.
pub view Shell(children: view()) in Layout {
  live name = await Server.account.my_name()
  live is_engineer = await Server.account.is_engineer()

  // Keeps each screen up to date with what other people do.
  task live { await Server.follow_changes() }

  <div class="shell">
    <header>
      <a class="brand" href="/"><Icon name={icons.radio_tower}/>"Channel Check"</a>
      <nav>
        <a href="/" aria-current={if is_at("") or is_at("masts") { "page" }}>
          <Icon name={icons.map_pin}/>"Masts"
        </a>
        <a href="/radios" aria-current={if is_at("radios") { "page" }}>
          <Icon name={icons.radio}/>"Radios"
        </a>
        <a href="/channels" aria-current={if is_at("channels") { "page" }}>
          <Icon name={icons.audio_lines}/>"Channels"
        </a>
        if @is_engineer {
          <a href="/people" aria-current={if is_at("people") { "page" }}>
            <Icon name={icons.users}/>"People"
          </a>
        }
      </nav>
      <div class="row">
        <a class="button ghost" href="/account" aria-label="Your account">
          <Avatar name={@name}/>
          <span class="wide-only">{@name}</span>
        </a>
        <button class="ghost" on.click={Server.sign_out("/")}>"Sign out"</button>
      </div>
    </header>
    <main class="flow">children()</main>
  </div>
  <dialog.ConfirmDialog/>
  <toasts.ToastList/>
  <tooltips.Tooltips/>
}

fn is_at(section: Str) -> Bool { (router.segments().first() else "") == section }

// An input and its label. If what's typed is refused, Stet puts the reason after the label, inside
// the div.
pub view Field(label: Str, ...input) {<div><label>{label} <input .../></label></div>}

pub view DialogButtons(accept: Str, on.cancel) {
  <footer>
    <button type="button" on.click={on.cancel()}>"Cancel"</button>
    <button class="primary">{accept}</button>
  </footer>
}

pub view RowMenu(name: Str, children: view()) {
  <menus.Menu class="ghost icon small" aria-label="Change {name}">
    view label() { <Icon name={icons.ellipsis}/> }
    children()
  </menus.Menu>
}

pub view NoteField(...textarea) {
  <div>
    <label>
      "Private note"
      <textarea rows="2" placeholder="A customer, a contact or a rack" ...></textarea>
    </label>
    <small class="muted">"Only the radio's installer and the engineers can see this."</small>
  </div>
}
