// The table that each list on the shift change's sheet is drawn in, and the field for a charge.
import browser
import fields
import extra/data_table { Query }
import ../rules/units { Percent }

// `at` is the row's position among the entries that it shows.
pub data Item { at: Size, name: Text }
pub Item is fields.Fields

// Each column is a field and its heading, and the first is "name". The rows keep their order and
// are all drawn, since the keys move through their fields and the form checks them.
pub view SheetTable(
  label: Str,
  items: List<Item>,
  columns: List<(Text, Text)>,
  cell: view(Item, Text),
) {
  live table = data_table.table(
    items,
    item => "{item.at}",
    columns.map(
      ((field, heading)) => data_table.column(
        field,
        heading,
        sortable: false,
        has_data: field == "name",
      )
    ),
    query: Query { page_size: max(1, items.size) },
  )

  <data_table.Table table={@table} label={label} cell={cell}/>
}

// What's there is selected on arrival, so that typing replaces it.
pub view ChargeField(battery: Str, edit charge: Percent?, ...input) {
  <input
    inputmode="numeric"
    required
    aria-label="{battery}'s charge (%)"
    value={edit @charge}
    on.focus={browser.event_of(event.handle)?.target?.as<HTMLInputElement>()?.select()}
    ...
  />
}
