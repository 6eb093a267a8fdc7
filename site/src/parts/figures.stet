import fields
import extra/data_table
import ../words/sheets { Line, Sheet }

data NumberedLine { number: Int, line: Line }
NumberedLine is fields.Fields

// A table of figures. It can't be sorted, since the order of its lines decides the leftover cents.
pub view Figures(label: Str, sheet: Sheet) {
  live rows =
    List.filled_by(sheet.lines.size, i => NumberedLine { number: i, line: sheet.lines[i] })
  live columns = List.filled_by(sheet.headings.size, i => column(i, sheet.headings[i]))

  // The second heading can have a taker's name in it, and then may have to wrap.
  live has_long_heading = sheet.headings[1].char_count() > 24

  // It's one page with every line on it, since a table that isn't paged draws only those in view.
  live all_lines = data_table.Query { page_size: max(sheet.lines.size, 1) }
  live table = data_table.table(@rows, row => "{row.number}", @columns, query: @all_lines)

  <data_table.Table
    table={@table}
    label={label}
    cards={sheet.headings.size > 2}
    class={if @has_long_heading { "figures long-heading" } else { "figures" }}
  >
    view cell(row, field) {
      line = row.line
      match field.to_int() {
        some(position) => <span class="figure">{line.figures.get(position - 1) else ""}</span>
        none => {
          <span class.total={line.is_total}>{line.label}</span>
          if not line.note.is_empty() { " " <small class="note">{line.note}</small> }
        }
      }
    }
  </data_table.Table>
}

fn column(position: Size, heading: Str) -> data_table.Column {
  if position == 0 {
    data_table.column("line.label", heading, sortable: false, cell_class: "wrap")
  } else {
    data_table.column("{position}", heading, numeric: true, has_data: false)
  }
}
