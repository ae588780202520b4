// Toggles for choosing uses and territories. Both lists are short, so all of each is on show.
import ../../share/rights { Region, Territory, Use }

pub view UseToggles(edit uses: List<Use>) {
  <fieldset>
    <legend>"Uses"</legend>
    <div class="toggles">
      <Toggle label="All uses" class="group" items={Use.all} chosen={edit @uses}/>
      for use in Use.all key use {
        <Toggle label={use.label} items={[use]} chosen={edit @uses}/>
      }
    </div>
  </fieldset>
}

pub view TerritoryToggles(edit territories: List<Territory>) {
  <fieldset>
    <legend>"Territories"</legend>
    <div class="toggles">
      <Toggle label="Worldwide" class="group" items={Territory.all} chosen={edit @territories}/>
    </div>
    for region in Region.all key region {
      <div class="toggles">
        <Toggle
          label={region.label}
          class="group"
          items={region.territories()}
          chosen={edit @territories}
        />
        for territory in region.territories() key territory {
          <Toggle label={territory.label} items={[territory]} chosen={edit @territories}/>
        }
      </div>
    }
  </fieldset>
}

// Adds or removes all of `items` together.
view Toggle<T: Equal + Owned + Copy>(label: Str, items: [T], edit chosen: List<T>, ...label) {
  <label ...>
    <input
      type="checkbox"
      class="sr-only"
      checked={items.all(item => @chosen.has(item))}
      on.change={
        @chosen.retain(item => not items.has(item))
        if checked { @chosen.extend(items) }
      }
    />
    {label}
  </label>
}
