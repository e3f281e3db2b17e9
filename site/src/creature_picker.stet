// Choosing a briefing's creatures, and putting them in order.
import extra/sortable { Sortable }
import widgets/combobox { MultiSelect, Option }
import /share/likeness { Light }
import /share/names
import /share/signal { Card }
import ./drawing/diver { Diver }
import ./parts { NightFormBadge }

pub view CreaturePicker(
  ids: List<Text>,
  in_use: [Card],
  retired: [Card],
  light: Light,
  on.change: List<Text>,
) {
  var search = ""
  live offered =
    in_use.filter(card => card.kind == :creature and names.is_found_by(card.version.name, @search))
  live chosen = ids.map(id => Option { value: id, label: label_for(id, in_use, retired) })

  fn move(moved: sortable.Move<Text>) {
    var reordered = copy ids
    moved.apply(edit reordered, id => copy id)
    on.change(reordered)
  }

  <label for="creatures">"Creatures to look for"</label>
  <MultiSelect
    id="creatures"
    chosen={@chosen}
    options={@offered.map(card => Option { value: card.id, label: card.version.name })}
    no_options="No other creature in the book has that name."
    on.search={@search = value}
    on.change={on.change(value.map(option => option.value))}
  />
  if ids.size > 1 {
    <small class="muted">"Drag them into the order that you'll brief them in."</small>
  }
  <Sortable
    class="lineup"
    items={@chosen}
    id={option => option.value}
    name={option => option.label}
    label="Order of the creatures"
    flow={:across}
    on.move={move(value)}
  >
    view row(option) {
      if in_use.first_where(card => card.id == option.value) is some(card) {
        <Diver gesture={card.version.gesture_in(light)} light={light}/>
        <NightFormBadge version={card.version} light={light}/>
      }
      <small>{option.label}</small>
    }
  </Sortable>
}

fn label_for(id: Str, in_use: [Card], retired: [Card]) -> Text {
  if in_use.first_where(card => card.id == id) is some(card) { return card.version.name }

  // Unsent work can name a signal that the book doesn't have, as after a backup is restored.
  card = retired.first_where(it => it.id == id) else return "Retired signal"
  "{card.version.name} (retired)"
}
