// The stray signals in a table, since a keyboard can't reach the frequency line's tooltips.
import fields
import extra/data_table { DataTable, column }
import ../../share/lineup { Mounted }
import ../../share/signals { Megahertz }
import ../../share/spectrum { Stray }

data Row { id: Text, sum: Text, frequency: Megahertz, width: Int }

Row is fields.Fields

fn Row.new(id: Str, stray: Stray, radios: [Mounted]) -> Row {
  Row {
    id,
    sum: stray.named_sum(radios),
    frequency: Megahertz.units(stray.band.center),
    width: stray.band.width,
  }
}

pub view StrayTable(strays: List<Stray>, radios: List<Mounted>) {
  live rows = List
    .filled_by(strays.size, at => Row("{at}", strays[at], radios))
    .sorted_by(it => it.frequency.units)
  live columns = [
    column("sum", "Made by", cell_class: "wrap"),
    column("frequency", "Frequency (MHz)"),
    column("width", "Width (kHz)"),
  ]
  live table = data_table.table(@rows, row => row.id, @columns)

  <DataTable table={@table} label="Stray signals in view" empty="No stray signals are in view."/>
}
