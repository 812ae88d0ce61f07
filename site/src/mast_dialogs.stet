// The dialogs in which an engineer adds a mast or edits one.
import editing { Draft }
import router
import widgets/dialog { Dialog }
import ../../src/masts { Details, Mast }
import ./layout { DialogButtons, Field }

pub view AddMastDialog(on.close) {
  var draft = Draft<Details>.blank()

  <Dialog aria-label="New mast" on.close={on.close()}>
    <form
      edits={edit @draft}
      key={0}
      on.submit={
        id = await Server.masts.add(form)
        router.push("/masts/{id}")
      }
    >
      <h2>"New mast"</h2>
      <MastFields mast={edit @draft}/>
      <DialogButtons accept="Save" on.cancel={on.close()}/>
    </form>
  </Dialog>
}

pub view EditMastDialog(mast: Mast, on.close) {
  var draft = Draft.of(mast.details)

  <Dialog aria-label="Mast details" on.close={on.close()}>
    <form
      edits={edit @draft}
      key={mast.id}
      on.submit={
        await Server.masts.update(mast.id, form)
        on.close()
      }
    >
      <h2>"Mast details"</h2>
      <MastFields mast={edit @draft}/>
      <DialogButtons accept="Save" on.cancel={on.close()}/>
    </form>
  </Dialog>
}

view MastFields(edit mast: Draft<Details>) {
  <Field label="Name" value={edit @mast.name} required autofocus/>
  <Field label="Location" value={edit @mast.location} placeholder="An address or a grid reference"/>
  <label><input type="checkbox" role="switch" checked={edit @mast.is_strict}/>"Strict"</label>
  <p class="muted">
    "Three transmitters can mix and deafen a receiver. A strict mast refuses that as a clash, and a standard one only warns of it."
  </p>
}
