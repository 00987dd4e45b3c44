// Lets her correct the guess at which column is which.
import unicode
import ../reading/cells { is_split_at_spaces, renumbered, split_cells }
import ../reading/guess { date_order_matters }
import ../reading/sheet { Layout, Sheet }
import ../reading/times { DateOrder }
import ../reading/values { first_values }

pub view ColumnChoices(text: Str, sheet: Sheet, edit layout: Layout) {
  live names = column_names(sheet, @layout)

  fn choose(chosen: Layout) { @layout = as_listed(chosen, sheet, @layout) }

  <div class="choices">
    <label>"Date" <select value={edit @layout.time}><Options names={@names}/></select></label>
    <label>
      "Time of day"
      <select value={edit @layout.clock}>
        <option value="">"With the date"</option>
        <Options names={@names}/>
      </select>
    </label>
    <label>
      "Latitude"
      <select value={@layout.latitude} on.change={choose(Layout { ..@layout, latitude: value })}>
        <Options names={@names}/>
      </select>
    </label>
    <label>
      "Longitude"
      <select value={@layout.longitude} on.change={choose(Layout { ..@layout, longitude: value })}>
        <Options names={@names}/>
      </select>
    </label>
    if date_order_matters(text, @layout) {
      <label>
        "Date order"
        <select value={edit @layout.date_order}>
          for order in DateOrder.all { <option value={order.name}>{order.label}</option> }
        </select>
      </label>
    }
  </div>
}

view Options(names: [Text]) {
  for column, name in names key column { <option value={column}>{name}</option> }
}

// Between spaces with no heading, moving a coordinate can free or take a compass letter, and so
// shift the later columns. Each choice stays with the value that was listed for it.
fn as_listed(chosen: Layout, sheet: Sheet, listed: Layout) -> Layout {
  if not sheet.heading.is_empty() { return chosen }
  rows = sheet.rows.filter(row => is_split_at_spaces(row.text, listed.separator))
  fullest =
    rows.max_by(row => (row.fix() is not none, row.text.words().list().size)) else return chosen
  renumbered(chosen, split_cells(fullest.text, listed) else [])
}

fn column_names(sheet: Sheet, layout: Layout) -> List<Text> {
  var names = if sheet.heading.is_empty() { names_by_value(sheet, layout) } else { sheet.heading }
  last_chosen = max(max(layout.time, layout.clock else 0), max(layout.latitude, layout.longitude))
  while names.size <= last_chosen { names.push("(missing)") }
  names
}

// With no heading, a column is known by a value that it holds. Readable rows are asked first, and
// from the middle on, since the first fixes may be from the office.
fn names_by_value(sheet: Sheet, layout: Layout) -> List<Text> {
  middle = sheet.rows.size / 2
  rows = (sheet.rows[middle..] + sheet.rows[..middle]).sorted_by(row => row.fix() is none)
  cells = rows.filter_map(row => split_cells(row.text, layout))
  var names = first_values(cells, cell => not unicode.trim(cell).is_empty())
  for column, edit name in names {
    if name.is_empty() { name = "Column {column + 1}" }
  }

  names
}
