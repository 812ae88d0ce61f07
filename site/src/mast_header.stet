// A mast's name and location, with an engineer's buttons to change them.
import calls
import icons { Icon }
import router
import widgets/dialog
import ../../share/direction { isolated }
import ../../src/masts { Mast }
import ./mast_dialogs { EditMastDialog }

pub view MastHeader(mast: Mast, may_change: Bool) {
  live decision = calls.deciding_on(mast)
  var is_editing = false

  fn remove() {
    question = "Remove {isolated(mast.details.name)} and its history?"
    if await dialog.confirm(question, accept: "Remove", is_destructive: true) {
      await Server.masts.remove(@decision.seen)
      router.push("/")
    }
  }

  <header>
    <hgroup><h1>{mast.details.name}</h1><p>{mast.details.location}</p></hgroup>
    if mast.details.is_strict {
      <span class="badge" data-tip="A three-way hit is a clash on this mast">"Strict"</span>
    }
    if may_change {
      <button class="ghost" on.click={@is_editing = true}>
        <Icon name={icons.pencil}/>"Edit mast"
      </button>
      <button class="ghost" on.click={await remove()}>
        <Icon name={icons.trash_2}/>"Remove mast"
      </button>
    }
  </header>
  if @is_editing {
    <EditMastDialog mast={mast} on.close={@is_editing = false}/>
  }
}
