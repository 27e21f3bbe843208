// The count of where the beads are, size by size.
import fields { Fields }
import extra/data_table
import ./bead_picture { Swatch }
import ./bench
import ./shaker
import ./wording

data Row { lot: Int, beads: Text, batch: Int }
Row is Fields

pub view Tally() {
  live rows = List.filled_by(bench.order.lots.size, lot => Row {
    lot,
    beads: "{wording.mm(bench.order.lots[lot].width)} mm",
    batch: bench.order.lots[lot].count,
  })

  live table =
    data_table.table(@rows, row => "{row.lot}", columns(bench.sieves.size), is_paged: false)

  <data_table.Table class="tally" table={@table} label="Where the beads are" cards={false}>
    view cell(row, field) {
      if field.to_int() is some(level) {
        <Count lot={row.lot} level={level}/>
      } else if field == "beads" {
        lot = bench.order.lots.get(row.lot) else return
        <span class="size"><Swatch class="swatch" glass={lot.glass}/>{row.beads}</span>
      } else {
        "{row.batch}"
      }
    }
  </data_table.Table>
}

// The column for a level has that level's number as its field.
fn columns(sieve_count: Int) -> List<data_table.Column> {
  headings = if sieve_count == 1 { "Held Fallen" } else { "Top Lower Dish" }
  width = if sieve_count == 1 { 64 } else { 48 }
  var all = [data_table.column("beads", "Beads", sortable: false, width: 76)].list()
  for level, heading in headings.words().list() {
    all.push(
      data_table.column(
        "{level}",
        heading,
        sortable: false,
        width: width,
        numeric: true,
        has_data: false,
      )
    )
  }

  all.push(data_table.column("batch", "Batch", sortable: false, width: width, numeric: true))
  all
}

view Count(lot: Int, level: Int) {
  if shaker.shake is some(shake) and lot < shake.batch.lots.size {
    count = shake.batch.tally(lot).get(level) else return
    is_astray = count > 0 and (level > lot or (level < lot and shake.is_over()))
    <span class="count" class.astray={is_astray} class.sorted={count > 0 and level == lot}>
      "{count}"
    </span>
  } else {
    <span class="count">"–"</span>
  }
}
