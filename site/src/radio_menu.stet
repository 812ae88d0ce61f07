// What someone can do to a radio that's theirs.
import calls
import editing { Draft }
import widgets/dialog { Dialog }
import widgets/menus { MenuItem, MenuLink }
import ../../share/direction { isolated }
import ../../src/radios { ListedRadio }
import ./layout { DialogButtons, Field, NoteField, RowMenu }

pub view RadioMenu(listed: ListedRadio, on.open) {
  live name = listed.radio.name
  live decision = calls.deciding_on(listed.radio)

  fn remove() {
    detail = "Someone else may then take its channel, or one that would clash with it."
    if await dialog.confirm(
      "Remove {isolated(@name)} from {isolated(listed.mast)}?",
      detail: detail,
      accept: "Remove",
      is_destructive: true,
    ) {
      await Server.radios.remove(@decision.seen)
    }
  }

  <RowMenu name={@name}>
    <MenuLink href="/masts/{listed.mast_id}?moving={listed.radio.id}#try">
      "Move to another channel"
    </MenuLink>
    <MenuItem on.click={on.open()}>"Edit radio"</MenuItem>
    <MenuItem on.click={await remove()}>"Remove radio"</MenuItem>
  </RowMenu>
}

pub view EditRadioDialog(listed: ListedRadio, on.close) {
  var draft = Draft.of(listed.details)

  <Dialog aria-label="Radio details" on.close={on.close()}>
    <form
      edits={edit @draft}
      key={listed.radio.id}
      on.submit={
        await Server.radios.update(listed.radio.id, form)
        on.close()
      }
    >
      <h2>"Radio details"</h2>
      <Field label="Name" value={edit @draft.name} required autofocus/>
      <NoteField value={edit @draft.note}/>
      <DialogButtons accept="Save" on.cancel={on.close()}/>
    </form>
  </Dialog>
}
