// The sheet's row for each battery that has to be put somewhere, and isn't lent.
import ../desk
import ../rules/filling { Filled }
import ../rules/going_out { Entries, Shelf, Spot }
import ../rules/parts { Place }
import ../rules/review { Review }
import ./outlook { TwinNotice }
import ./sheet_table { ChargeField, Item, SheetTable }
import ./words

const columns: List<(Text, Text)> = [
  ("name", "Battery"),
  ("from", "Now"),
  ("charge", "Charge (%)"),
  ("shelf", "Goes to"),
  ("outlook", "Notes"),
]

pub view SpotRows(filled: Filled, edit entries: Entries, review: Review) {
  live items = List
    .filled_by(@entries.spots.size, at => at)
    .filter(at => not @entries.lends(@entries.spots[at].battery))
    .map(at => Item { at, name: words.name(:battery(@entries.spots[at].battery)) })

  if @items.is_empty() { return }
  <h3>"The other batteries"</h3>
  <SheetTable label="The other batteries" items={@items} columns={columns}>
    view cell(item, field) {
      if field == "outlook" {
        <Notes spot={@entries.spots[item.at]} filled={filled} review={review}/>
      } else {
        <Cell name={item.name} field={field} spot={edit @entries.spots[item.at]}/>
      }
    }
  </SheetTable>
}

view Cell(name: Text, field: Text, edit spot: Spot) {
  match field {
    "name" => <strong>{name}</strong>
    "from" => "{whereabouts(desk.site.batteries[@spot.battery].place)}"
    "charge" => if @spot.estimate is none {
      if @spot.charge is some(charge) { "{charge}" }
    } else {
      <ChargeField battery={name} charge={edit @spot.charge}/>
    }
    else => <select aria-label="Place for {name}" value={edit @spot.shelf}>
      for shelf in Shelf.all {
        <option value={shelf.name}>{words.shelf_word(shelf)}</option>
      }
    </select>
  }
}

table whereabouts(place: Place) -> Str {
  :in_use(_) => "Just back"
  :charging  => "On a charger"
  else       => "At the desk"
}

view Notes(spot: Spot, filled: Filled, review: Review) {
  live refusal = review.refusal_of(spot.battery)

  <div class="outlook" class.at-fault={@refusal is not none}>
    if @refusal is some(reason) { <p class="alert danger">{words.refusal(reason)}</p> }
    if spot.shelf == :suspect {
      <TwinNotice battery={spot.battery} diagnosis={filled.learned}/>
    }
  </div>
}
