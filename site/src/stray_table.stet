// The stray signals in a table, since a keyboard can't reach the frequency line's tooltips.
import fields
import extra/data_table { DataTable, column }
import ../../share/lineup { Mounted }
import ../../share/signals { Megahertz }
import ../../share/spectrum { Stray }

data Row { id: Text, sum: Text, frequency: Megahertz, width: Int }

Row is fields.Fields

fn Row.new(signal: Stray, radios: [Mounted]) -> Row {
  Row {
    id: "{signal.doubled} {signal.other}",
    sum: signal.sum(radios),
    frequency: Megahertz.units(signal.band.center),
    width: signal.band.width,
  }
}

pub view StrayTable(strays: List<Stray>, radios: List<Mounted>) {
  live rows = strays.sorted_by(it => it.band.center).map(it => Row(it, radios))
  live columns = [
    column("sum", "Made by", cell_class: "wrap"),
    column("frequency", "Frequency (MHz)"),
    column("width", "Width (kHz)"),
  ]
  live table = data_table.table(@rows, row => row.id, @columns)

  <DataTable table={@table} label="Stray signals in view" empty="No stray signals are in view."/>
}
