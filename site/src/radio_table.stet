// A table of radios, with a menu on those that the user may change.
import fields
import extra/data_table { column }
import ../../share/direction { isolated }
import ../../share/signals { Megahertz }
import ../../src/radios { ListedRadio }
import ./radio_menu { EditRadioDialog, RadioMenu }

data Row {
  id: Text,
  number: Int,
  name: Text,
  mast: Text,
  channel: Text,
  transmit: Megahertz,
  receive: Megahertz,
  width: Int,
  installer: Text,
}

Row is fields.Fields

fn Row.new(listed: ListedRadio, number: Int) -> Row {
  mounted = listed.mounted
  Row {
    id: listed.radio.id,
    number,
    name: mounted.name,
    mast: listed.mast,
    channel: mounted.channel,
    transmit: mounted.tuning.transmit,
    receive: mounted.tuning.receive,
    width: mounted.tuning.width,
    installer: mounted.installer,
  }
}

fn columns(is_one_mast: Bool) -> List<data_table.Column> {
  [
    column("name", "Radio", cell_class: "wrap"),
    column("mast", "Mast", filter: true, hidden: is_one_mast),
    column("channel", "Channel"),
    column("transmit", "Transmit (MHz)"),
    column("receive", "Receive (MHz)"),
    column("width", "Width (kHz)"),
    column("installer", "Installer", filter: true),
    data_table.actions_column("Actions"),
  ]
}

// One mast's radios are numbered, as they are on its frequency line.
pub view RadioTable(all: List<ListedRadio>, empty: Str, is_one_mast: Bool = false) {
  live by_id = Map.of(all, it => (it.radio.id, it))
  live rows = List.filled_by(all.size, at => Row(all[at], at + 1))
  live table = data_table.table(@rows, row => row.id, columns(is_one_mast))
  var editing_id = ""

  if not is_one_mast { <data_table.Toolbar table={@table}/> }
  <data_table.Table table={@table} label="Radios" empty={empty}>
    view cell(row, field) {
      listed = @by_id.get(row.id) else return
      match field {
        "name" => {
          if is_one_mast { <span class="tag">"{row.number}"</span> " " }
          "{isolated(row.name)}"
          if not listed.details.note.is_blank() {
            <small class="note">{listed.details.note}</small>
          }
        }
        "mast" => <a href="/masts/{listed.mast_id}">{row.mast}</a>
        "actions" => if listed.may_change {
          <RadioMenu listed={listed} on.open={@editing_id = row.id}/>
        }
        else => "{@table.cell_text(row, field)}"
      }
    }
  </data_table.Table>

  // A short list needs no footer, as long as all of it is showing.
  if @table.page.size < all.size or all.size > (data_table.Query {}).page_size {
    <data_table.Footer table={@table}/>
  }
  if @by_id.get(@editing_id) is some(listed) {
    <EditRadioDialog listed={listed} on.close={@editing_id = ""}/>
  }
}
