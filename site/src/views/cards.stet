// The card for one group of animals, and the one for a feed.
import icons { Icon }
import ../shelter/changes { FeedChange, GroupChange }
import ../shelter/presets { animal }
import ../shelter/shelter { Feed, Group, HeadCount, Number, Package }
import ../shelter/wording { feed_name, group_name, say_weight }
import ../state
import ./delivery_dialog { DeliveryButton }
import ./feed_color { feed_color }
import ./number_field { NumberField }

pub view GroupCard(group: Group) {
  live name = group_name(group)

  fn apply(change: GroupChange) { state.apply(:group(group.id, change)) }

  <article class="entry" aria-label={@name}>
    <header>
      <span class="picture" aria-hidden="true">{animal(group.species).picture}</span>
      <NameField
        label={@name}
        placeholder="Name this group"
        name={group.name}
        on.change={apply(:name(value))}
      />
      <RemoveButton label={@name} on.click={state.apply(:remove_group(group.id))}/>
    </header>
    <div class="numbers">
      <NumberField
        id="count-{group.id}"
        label="Head count"
        aria-label="Head count of {@name}"
        unit="head"
        is_whole={true}
        number={group.head.map(head => Number(head))}
        on.change={apply(:head(value.map(number => HeadCount(number.units / 100))))}
      />
      <NumberField
        label="Daily need"
        aria-label="Daily need of {@name}"
        unit="{state.shelter.unit.name} each"
        number={group.daily_need}
        on.change={apply(:daily_need(value))}
      />
      <p class="total">"Per day"<b>{say_weight(group.need(), state.shelter.unit)}</b></p>
    </div>
    <div class="choices" role="group" aria-label="Feeds for {@name}">
      <span>"May eat"</span>
      for at, feed in state.shelter.feeds {
        <Tick class={feed_color(at)} text={feed_name(feed)} group={group} feed={feed}/>
      }
      if state.shelter.feeds.is_empty() { <span>"nothing yet. Add some under Feed."</span> }
    </div>
    if not group.may_eat.is_empty() { <LimitedFeeds group={group}/> }
  </article>
}

view LimitedFeeds(group: Group) {
  live name = group_name(group)

  fn apply(change: GroupChange) { state.apply(:group(group.id, change)) }

  <div class="choices" role="group" aria-label="Limited feeds for {@name}">
    <span>"Limited"</span>
    for at, feed in state.shelter.feeds {
      if not group.may_eat.has(feed.id) { continue }
      <Choice
        class={feed_color(at)}
        text={feed_name(feed)}
        full_label="{feed_name(feed)} is limited for {@name}"
        is_checked={group.limited.has(feed.id)}
        on.change={apply(:mark_limited(feed.id, value))}
      />
    }
  </div>
  if state.shelter.feeds.any(feed => group.is_limited_in(feed)) {
    <div class="limit">
      <NumberField
        label="Daily limit"
        aria-label="Daily limit of {@name}"
        unit="{state.shelter.unit.name} each"
        number={group.daily_limit}
        on.change={apply(:daily_limit(value))}
      />
      <p>"The most that one animal may eat of all its limited feeds together."</p>
    </div>
  }
}

pub view FeedCard(feed: Feed, position: Int) {
  live name = feed_name(feed)

  fn apply(change: FeedChange) { state.apply(:feed(feed.id, change)) }

  <article class="entry {feed_color(position)}" aria-label={@name}>
    <header>
      <span class="swatch"></span>
      <NameField
        label={@name}
        placeholder="Name this feed"
        name={feed.name}
        on.change={apply(:name(value))}
      />
      <select aria-label="{@name} comes in" value={feed.package} on.change={apply(:package(value))}>
        for package in Package.all { <option value={package.name}>{package.many}</option> }
      </select>
      <RemoveButton label={@name} on.click={state.apply(:remove_feed(feed.id))}/>
    </header>
    <div class="numbers">
      <NumberField
        id="count-{feed.id}"
        label="On hand"
        aria-label="{@name} on hand"
        unit={feed.package.many}
        number={feed.count}
        on.change={apply(:count(value))}
      />
      <NumberField
        label="Weight"
        aria-label="Weight of {@name}"
        unit="{state.shelter.unit.name} each"
        number={feed.unit_weight}
        on.change={apply(:unit_weight(value))}
      />
      <p class="total">"In all"<b>{say_weight(feed.stock(), state.shelter.unit)}</b></p>
    </div>
    <div class="choices" role="group" aria-label="Animals for {@name}">
      <span>"Suits"</span>
      for group in state.shelter.groups {
        <Tick text={group_name(group)} group={group} feed={feed}/>
      }
      if state.shelter.groups.is_empty() { <span>"nobody yet. Add some under Animals."</span> }
    </div>
    <DeliveryButton class="small delivery" feed={feed}/>
  </article>
}

// `name` is as it was typed, and `label` is what the row is called, even while that's blank.
view NameField(label: Str, name: Str, on.change: Text, ...input) {
  <input
    class="name"
    aria-label="Name of {label}"
    maxlength="40"
    value={name}
    on.input={on.change(value)}
    ...
  />
}

view RemoveButton(label: Str, ...button) {
  <button class="ghost icon small" aria-label="Remove {label}" ...>
    <Icon name={icons.trash_2}/>
  </button>
}

// The same tick can be set from a group's card or from a feed's.
view Tick(text: Str, group: Group, feed: Feed, ...label) {
  <Choice
    text={text}
    full_label="{group_name(group)} may eat {feed_name(feed)}"
    is_checked={group.may_eat.has(feed.id)}
    on.change={state.apply(:group(group.id, :tick(feed.id, value)))}
    ...
  />
}

// The checkbox for a tick or for a limited mark.
view Choice(text: Str, full_label: Str, is_checked: Bool, on.change: Bool, ...label) {
  <label class="choice" ...>
    <input
      type="checkbox"
      aria-label={full_label}
      checked={is_checked}
      on.change={on.change(checked)}
    />
    {text}
  </label>
}
