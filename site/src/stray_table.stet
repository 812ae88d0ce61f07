// The stray signals in a table, since a keyboard can't reach the frequency line's tooltips.
import fields
import extra/data_table { DataTable, column }
import ../../share/lineup { Mounted }
import ../../share/signals { Band, Megahertz }
import ../../share/spectrum { Stray }
import ./named_hits { NamedHit }

data Row { id: Text, sum: Text, frequency: Megahertz, width: Int }

Row is fields.Fields

fn Row.new(id: Str, sum: Str, signal: Band) -> Row {
  Row { id, sum, frequency: Megahertz.units(signal.center), width: signal.width }
}

pub view StrayTable(strays: List<Stray>, hits: List<NamedHit>, radios: List<Mounted>) {
  live two_way = strays.map(it => Row("{it.doubled} {it.other}", it.sum(radios), it.band))
  live three_way = List.filled_by(hits.size, at => Row("{at}", hits[at].sum, hits[at].signal))
  live rows = (@two_way + @three_way).sorted_by(it => it.frequency.units)
  live columns = [
    column("sum", "Made by", cell_class: "wrap"),
    column("frequency", "Frequency (MHz)"),
    column("width", "Width (kHz)"),
  ]
  live table = data_table.table(@rows, row => row.id, @columns)

  <DataTable table={@table} label="Stray signals in view" empty="No stray signals are in view."/>
}
