// What someone can do to a radio that's theirs.
import calls
import editing { Draft }
import icons { Icon }
import widgets/dialog { Dialog }
import ../../src/radios { ListedRadio }
import ./layout { DialogButtons, Field }

pub view RadioButtons(listed: ListedRadio, on.open) {
  live name = listed.radio.name
  live decision = calls.deciding_on(listed.radio)

  fn remove() {
    detail = "Someone else may then take its channel, or one that would clash with it."
    if await dialog.confirm(
      "Remove {@name} from {listed.mast}?",
      detail: detail,
      accept: "Remove",
      is_destructive: true,
    ) {
      await Server.radios.remove(@decision.seen)
    }
  }

  <a
    class="button ghost icon small"
    href="/masts/{listed.mast_id}?moving={listed.radio.id}#try"
    aria-label="Move {@name}"
    data-tip="Move to another channel"
  >
    <Icon name={icons.arrow_left_right}/>
  </a>
  <button class="ghost icon small" aria-label="Edit {@name}" data-tip="Edit" on.click={on.open()}>
    <Icon name={icons.pencil}/>
  </button>
  <button
    class="ghost icon small"
    aria-label="Remove {@name}"
    data-tip="Remove"
    on.click={await remove()}
  >
    <Icon name={icons.trash_2}/>
  </button>
}

pub view EditRadioDialog(listed: ListedRadio, on.close) {
  var draft = Draft.of(listed.details)

  <Dialog aria-label="Radio details" on.close={on.close()}>
    <form
      edits={edit @draft}
      key={listed.radio.id}
      on.submit={
        await Server.radios.update(listed.radio.id, form)
        on.close()
      }
    >
      <h2>"Radio details"</h2>
      <Field label="Name" value={edit @draft.name} required autofocus/>
      <DialogButtons accept="Save" on.cancel={on.close()}/>
    </form>
  </Dialog>
}
