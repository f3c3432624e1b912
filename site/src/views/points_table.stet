import fields
import extra/data_table

// A table whose `name` column is a player, and whose other columns are points.
pub view PointsTable<T: fields.Fields + Owned + Copy>(table: data_table.table<T>, label: Str) {
  <data_table.Table table={table} label={label} empty="Nothing yet. Bank a pot!" cards={false}>
    view cell(record, field) {
      text = table.cell_text(record, field)
      if field != "name" and text.to_int() is some(points) {
        {points.with_commas()}
      } else {
        {text}
      }
    }
  </data_table.Table>
}
