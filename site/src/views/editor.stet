// Where the animals and the feed are entered.
import icons { Icon }
import widgets/menus
import widgets/tabs
import widgets/toasts
import ../shelter/changes { Change }
import ../shelter/presets { FeedKind, animal }
import ../shelter/shelter { Species, Unit, max_rows }
import ../state
import ./cards { FeedCard, GroupCard }
import ./questions

type Side = animals | feed

pub view Editor() {
  var side = Side.animals
  live groups = state.shelter.groups
  live feeds = state.shelter.feeds

  <aside class="editor" aria-label="Animals and feed">
    <div class="top">
      <tabs.Tabs
        id="sides"
        aria-label="What to enter"
        items={Side.all}
        selected={@side}
        on.select={@side = value}
      >
        view label(item) {
          match item {
            :animals => "Animals ({@groups.sum(group => group.head else 0).with_commas()})"
            :feed => "Feed ({@feeds.size})"
          }
        }
      </tabs.Tabs>
      if @side == :animals { <AddAnimals/> } else { <AddFeed/> }
    </div>
    <tabs.Panel id="sides" class="rows" key={@side}>
      if @side == :animals {
        for group in @groups { <GroupCard group={group}/> }
        <Hint rows={@groups.size}>"Add a group for each set of animals that eat alike."</Hint>
      } else {
        for at, feed in @feeds { <FeedCard feed={feed} position={at}/> }
        <Hint rows={@feeds.size}>
          "Add each kind of feed that's on hand, or that you could ask for."
        </Hint>
      }
    </tabs.Panel>
    <Settings/>
  </aside>
}

view Settings() {
  action set_unit(unit: Unit) {
    skip if running

    if not await questions.switch_unit(unit) { return }
    toasts.show("Weights are now labeled {unit.name}. The numbers haven't been converted.")
  }

  <div class="settings">
    <label class="inline">
      "Stock counted"
      <input
        type="date"
        required
        value={state.shelter.counted_on}
        on.change={state.apply(:counted_on(value))}
      />
    </label>
    <label class="inline">
      "Weights in"
      <select value={state.shelter.unit} on.change={set_unit(value)}>
        for unit in Unit.all { <option value={unit.name}>{unit.name}</option> }
      </select>
    </label>
  </div>
}

view Hint(rows: Int, children: view()) {
  if rows == 0 { <p class="hint">children()</p> }
  if rows == max_rows { <p class="hint">"This list is full, at {max_rows}."</p> }
}

view AddAnimals() {
  <menus.Menu class="small" disabled={state.shelter.groups.size == max_rows}>
    view label() { <Icon name={icons.plus}/>"Add animals" }
    for species in Species.all {
      <menus.MenuItem on.click={add_row(:add_group(species))}>
        <span aria-hidden="true">{animal(species).picture}</span>{animal(species).name}
      </menus.MenuItem>
    }
  </menus.Menu>
}

view AddFeed() {
  <menus.Menu class="small" disabled={state.shelter.feeds.size == max_rows}>
    view label() { <Icon name={icons.plus}/>"Add feed" }
    for kind in FeedKind.all {
      <menus.MenuItem on.click={add_row(:add_feed(kind))}>{kind.label}</menus.MenuItem>
    }
  </menus.Menu>
}

// The count is the one thing that a new row can't guess, so the cursor goes there.
fn add_row(change: Change) {
  state.apply(change)
  Window.focus("count-{state.shelter.next_id - 1}")
}
