// A price list, with a row for each size that the buyer takes.
import fields
import extra/data_table { column }
import ../../share/grades { Grade }
import ../../share/prices { PriceList }
import ../../share/timber { SizeClass }
import ./figures { rupiah }

data Row { size: Text, a: Text, b: Text, c: Text, d: Text }

Row is fields.Fields

fn row_for(prices: PriceList, size: SizeClass) -> Row? {
  rates = try prices.rates(size)
  Row {
    size: "{size.label}, {size.diameters}",
    a: rupiah(rates.a),
    b: rupiah(rates.b),
    c: rupiah(rates.c),
    d: rupiah(rates.d),
  }
}

pub view PriceTable(prices: PriceList) {
  live rows = SizeClass.all.filter_map(size => row_for(prices, size))
  live columns = [column("size", "Diameter", sortable: false)]
    + Grade.all.map(it => column(it.name, "Grade {it.letter}", sortable: false, numeric: true))
  live table = data_table.table(@rows, row => row.size, @columns)

  <data_table.Table table={@table} label="Prices"/>
}
