// The channel plan. Everyone can read it, and engineers change it.
import calls
import fields
import icons { Icon }
import extra/data_table { DataTable, column }
import widgets/dialog
import widgets/menus { MenuItem }
import ../../share/direction { isolated }
import ../../share/signals { Megahertz }
import ../../src/account
import ../../src/channels { Channel, ListedChannel }
import ./channel_dialogs { AddChannelDialog, AddSeriesDialog, EditChannelDialog }
import ./layout { RowMenu, Shell }

data Row {
  id: Text,
  name: Text,
  transmit: Megahertz,
  receive: Megahertz,
  width: Int,
  status: Text,
  masts: Text,
}

Row is fields.Fields

fn Row.new(listed: ListedChannel) -> Row {
  details = listed.channel.details
  Row {
    id: listed.channel.id,
    name: details.name,
    transmit: details.tuning.transmit,
    receive: details.tuning.receive,
    width: details.tuning.width,
    status: if details.is_permitted { "Permitted" } else { "Withdrawn" },
    masts: listed.masts.map(it => isolated(it)).join(", "),
  }
}

fn columns(is_engineer: Bool) -> List<data_table.Column> {
  var all: List<data_table.Column> = [
    column("name", "Channel"),
    column("transmit", "Transmit (MHz)"),
    column("receive", "Receive (MHz)"),
    column("width", "Width (kHz)"),
    column("status", "Status", filter: true),
    column("masts", "In use on", cell_class: "wrap"),
  ]
  if is_engineer { all.push(data_table.actions_column("Actions")) }
  all
}

type Form = closed | new_channel | new_series | editing(id: Text)

view ChannelsScreen() at "/channels" in Shell {
  live plan = await Server.channels.list()
  live is_engineer = await Server.account.is_engineer()
  live by_id = Map.of(@plan, it => (it.channel.id, it.channel))
  live table = data_table.table(@plan.map(it => Row(it)), row => row.id, columns(@is_engineer))
  var open = Form.closed

  <title>"Channels"</title>
  <header>
    <hgroup><h1>"Channels"</h1><p>"The channels that radios may use, on any mast."</p></hgroup>
    if @is_engineer {
      <button on.click={@open = :new_series}>"Add a series"</button>
      <button class="primary" on.click={@open = :new_channel}>
        <Icon name={icons.plus}/>"Add channel"
      </button>
    }
  </header>
  <DataTable table={@table} label="Channel plan" empty="No channels are listed yet.">
    view cell(row, field) {
      channel = @by_id.get(row.id) else return
      match field {
        "status" => <span class="badge" class.warning={not channel.details.is_permitted}>
          {row.status}
        </span>
        "actions" => <ChannelMenu channel={channel} on.open={@open = :editing(row.id)}/>
        else => "{@table.cell_text(row, field)}"
      }
    }
  </DataTable>
  if @open is :new_channel { <AddChannelDialog on.close={@open = :closed}/> }
  if @open is :new_series { <AddSeriesDialog on.close={@open = :closed}/> }
  if @open is :editing(id) and @by_id.get(id) is some(channel) {
    <EditChannelDialog channel={channel} on.close={@open = :closed}/>
  }
}

view ChannelMenu(channel: Channel, on.open) {
  live name = channel.details.name
  live decision = calls.deciding_on(channel)

  fn remove() {
    if await dialog.confirm(
      "Remove {isolated(@name)} from the plan?",
      accept: "Remove",
      is_destructive: true,
    ) {
      await Server.channels.remove(@decision.seen)
    }
  }

  <RowMenu name={@name}>
    <MenuItem on.click={on.open()}>"Edit or withdraw"</MenuItem>
    <MenuItem on.click={await remove()}>"Remove channel"</MenuItem>
  </RowMenu>
}
