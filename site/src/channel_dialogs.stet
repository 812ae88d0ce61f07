// The dialogs in which an engineer adds channels or edits one.
import editing { Draft }
import widgets/dialog { Dialog }
import ../../share/signals { Tuning }
import ../../src/channels { Channel, Details, Series }
import ./layout { DialogButtons, Field }

pub view AddChannelDialog(on.close) {
  var draft = Draft<Details>.blank()

  <Dialog aria-label="New channel" on.close={on.close()}>
    <form
      edits={edit @draft}
      key={0}
      on.submit={
        await Server.channels.add(form)
        on.close()
      }
    >
      <h2>"New channel"</h2>
      <Field label="Name" value={edit @draft.name} required autofocus/>
      <TuningFields tuning={edit @draft.tuning}/>
      <DialogButtons accept="Save" on.cancel={on.close()}/>
    </form>
  </Dialog>
}

pub view AddSeriesDialog(on.close) {
  var draft = Draft<Series>.blank()

  <Dialog aria-label="New series of channels" on.close={on.close()}>
    <form
      edits={edit @draft}
      key={0}
      on.submit={
        await Server.channels.add_series(form)
        on.close()
      }
    >
      <h2>"New series of channels"</h2>
      <p class="muted">"Add evenly spaced channels in one go, such as UHF 1 to UHF 20."</p>
      <div class="field-row">
        <Field label="Names start with" value={edit @draft.prefix} placeholder="UHF" autofocus/>
        <Field label="First number" inputmode="numeric" value={edit @draft.first_number} required/>
      </div>
      <div class="field-row">
        <Field label="How many" inputmode="numeric" value={edit @draft.count} required/>
        <Field label="Spacing in kHz" inputmode="numeric" value={edit @draft.spacing} required/>
      </div>
      <h3>"The first channel"</h3>
      <TuningFields tuning={edit @draft.first}/>
      <DialogButtons accept="Save" on.cancel={on.close()}/>
    </form>
  </Dialog>
}

pub view EditChannelDialog(channel: Channel, on.close) {
  var draft = Draft.of(channel.details)

  <Dialog aria-label="Channel details" on.close={on.close()}>
    <form
      edits={edit @draft}
      key={channel.id}
      on.submit={
        await Server.channels.update(channel.id, form)
        on.close()
      }
    >
      <h2>"Channel details"</h2>
      <Field label="Name" value={edit @draft.name} required autofocus/>
      <TuningFields tuning={edit @draft.tuning}/>
      <label>
        <input type="checkbox" role="switch" checked={edit @draft.is_permitted}/>
        "Permitted for new radios"
      </label>
      <p class="muted">
        "New frequencies apply to every radio on this channel, and are refused if they'd cause a clash."
      </p>
      <DialogButtons accept="Save" on.cancel={on.close()}/>
    </form>
  </Dialog>
}

view TuningFields(edit tuning: Draft<Tuning>) {
  <div class="field-row">
    <Field
      label="Transmit MHz"
      inputmode="decimal"
      value={edit @tuning.transmit}
      placeholder="453.025"
      required
    />
    <Field
      label="Receive MHz"
      inputmode="decimal"
      value={edit @tuning.receive}
      placeholder="459.525"
      required
    />
    <Field
      label="Width kHz"
      inputmode="numeric"
      value={edit @tuning.width}
      placeholder="25"
      required
    />
  </div>
  <small class="muted">
    "Use whole kilohertz. For a 12.5 kHz channel at 453.0125, enter 453.012 and a width of 14."
  </small>
}
