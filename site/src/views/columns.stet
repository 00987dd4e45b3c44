// Lets her correct the guess at which column is which.
import ../reading/cells { split_cells }
import ../reading/guess { date_order_matters }
import ../reading/sheet { Layout, Sheet }
import ../reading/times { DateOrder }

pub view ColumnChoices(text: Str, sheet: Sheet, edit layout: Layout) {
  live names = column_names(sheet, @layout)

  <div class="choices">
    <label>"Date" <select value={edit @layout.time}><Options names={@names}/></select></label>
    <label>
      "Time of day"
      <select value={edit @layout.clock}>
        <option value="">"With the date"</option>
        <Options names={@names}/>
      </select>
    </label>
    <label>
      "Latitude" <select value={edit @layout.latitude}><Options names={@names}/></select>
    </label>
    <label>
      "Longitude" <select value={edit @layout.longitude}><Options names={@names}/></select>
    </label>
    if date_order_matters(text, @layout) {
      <label>
        "Date order"
        <select value={edit @layout.date_order}>
          for order in DateOrder.all { <option value={order.name}>{order.label}</option> }
        </select>
      </label>
    }
  </div>
}

view Options(names: [Text]) {
  for column, name in names key column { <option value={column}>{name}</option> }
}

// With no heading, a column is known by what a row from the middle has in it.
fn column_names(sheet: Sheet, layout: Layout) -> List<Text> {
  var names = copy sheet.heading
  if names.is_empty() and sheet.rows.get(sheet.rows.size / 2) is some(row) {
    names = split_cells(row.text, layout.separator) else []
  }

  last_chosen = max(max(layout.time, layout.clock else 0), max(layout.latitude, layout.longitude))
  while names.size <= last_chosen { names.push("(missing)") }
  names
}
