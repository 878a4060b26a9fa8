// What the journey's renown was made of.
import fields
import extra/data_table
import ./renown { Line }
import ./words

data Row { what: Text, points: Text }
Row is fields.Fields

pub view Bill(lines: List<Line>) {
  live columns = [
    data_table.column("what", "For", sortable: false, cell_class: "wrap"),
    data_table.column("points", "Renown", sortable: false, numeric: true),
  ]
  live table = data_table.table(lines.map(row_for), row => row.what, @columns)

  <section class="bill">
    <h2>"The bill"</h2>
    <data_table.Table table={@table} label="The bill" cards={false}/>
  </section>
}

fn row_for(line: Line) -> Row {
  Row {
    what: line.count.with_noun(line.reason.one, line.reason.many),
    points: words.signed(line.points),
  }
}
