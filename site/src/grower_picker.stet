// A field for finding a grower by their name or town.
import text_search
import widgets/combobox
import ../../src/growers { ListedGrower }
import ./words

// `chosen` is an id, or blank.
pub view GrowerPicker(choices: List<ListedGrower>, chosen: Text, on.choose: Text) {
  // The box only reads `chosen` when it appears. If that changes by itself, as at a jump through
  // the browser's history, the box has to start over, or it would still have the last one picked.
  var picked: Text? = none

  <SearchBox
    key={@picked is none or @picked == chosen}
    choices={choices}
    chosen={chosen}
    on.choose={
      @picked = value
      on.choose(value)
    }
  />
}

view SearchBox(choices: List<ListedGrower>, chosen: Text, on.choose: Text) {
  var typed = ""
  live options = choices.map(grower => combobox.Option {
    value: grower.id,
    label: words.marked(
      if grower.town.is_blank() { grower.name } else { "{grower.name}, {grower.town}" },
      grower.is_sample,
    ),
  })

  <label>
    "Grower"
    <combobox.SearchableSelect
      name="grower_id"
      required
      mode={:auto_highlight}
      options={@options
        .filter(it => text_search.contains(it.label, @typed))
        .sorted_by(it => it.label)}
      initial={@options.first_where(it => it.value == chosen)}
      on.change={on.choose(@options.first_where(it => it.label == value)?.value else "")}
      on.search={@typed = value}
    />
  </label>
}
