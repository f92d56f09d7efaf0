// The card for one group of animals, and the one for a feed.
import icons { Icon }
import ../shelter/changes { FeedChange, GroupChange }
import ../shelter/presets { animal }
import ../shelter/shelter { Feed, Group, HeadCount, Number, Package }
import ../shelter/wording { feed_name, group_name, say_weight }
import ../state
import ./delivery_dialog { DeliveryButton }
import ./feed_color { feed_color }
import ./number_field { NumberField }

pub view GroupCard(group: Group) {
  live name = group_name(group)

  fn apply(change: GroupChange) { state.apply(:group(group.id, change)) }

  <article class="entry" aria-label={@name}>
    <header>
      <span class="picture" aria-hidden="true">{animal(group.species).picture}</span>
      <input
        class="name"
        aria-label="Name of {@name}"
        placeholder="Name this group"
        maxlength="40"
        value={group.name}
        on.input={apply(:name(value))}
      />
      <button
        class="ghost icon small"
        aria-label="Remove {@name}"
        on.click={state.apply(:remove_group(group.id))}
      >
        <Icon name={icons.trash_2}/>
      </button>
    </header>
    <div class="numbers">
      <NumberField
        id="count-{group.id}"
        label="Head count"
        aria-label="Head count of {@name}"
        unit="head"
        is_whole={true}
        number={group.head.map(head => Number(head))}
        on.change={apply(:head(value.map(number => HeadCount(number.units / 100))))}
      />
      <NumberField
        label="Daily need"
        aria-label="Daily need of {@name}"
        unit="{state.shelter.unit.name} each"
        number={group.daily_need}
        on.change={apply(:daily_need(value))}
      />
      <p class="total">"Per day"<b>{say_weight(group.need(), state.shelter.unit)}</b></p>
    </div>
    <div class="choices" role="group" aria-label="Feeds for {@name}">
      <span>"May eat"</span>
      for at, feed in state.shelter.feeds {
        <Tick class={feed_color(at)} group={group} feed={feed}>{feed_name(feed)}</Tick>
      }
      if state.shelter.feeds.is_empty() { <span>"nothing yet. Add some under Feed."</span> }
    </div>
    if not group.may_eat.is_empty() { <LimitedFeeds group={group}/> }
  </article>
}

view LimitedFeeds(group: Group) {
  live name = group_name(group)

  fn apply(change: GroupChange) { state.apply(:group(group.id, change)) }

  <div class="choices" role="group" aria-label="Limited feeds for {@name}">
    <span>"Limited"</span>
    for at, feed in state.shelter.feeds {
      if not group.may_eat.has(feed.id) { continue }
      <label class="choice {feed_color(at)}">
        <input
          type="checkbox"
          aria-label="{feed_name(feed)} is limited for {@name}"
          checked={group.limited.has(feed.id)}
          on.change={apply(:mark_limited(feed.id, checked))}
        />
        {feed_name(feed)}
      </label>
    }
  </div>
  if state.shelter.feeds.any(feed => group.is_limited_in(feed)) {
    <div class="limit">
      <NumberField
        label="Daily limit"
        aria-label="Daily limit of {@name}"
        unit="{state.shelter.unit.name} each"
        number={group.daily_limit}
        on.change={apply(:daily_limit(value))}
      />
      <p>"The most that one animal may eat of all its limited feeds together."</p>
    </div>
  }
}

pub view FeedCard(feed: Feed, position: Int) {
  live name = feed_name(feed)

  fn apply(change: FeedChange) { state.apply(:feed(feed.id, change)) }

  <article class="entry {feed_color(position)}" aria-label={@name}>
    <header>
      <span class="swatch"></span>
      <input
        class="name"
        aria-label="Name of {@name}"
        placeholder="Name this feed"
        maxlength="40"
        value={feed.name}
        on.input={apply(:name(value))}
      />
      <select aria-label="{@name} comes in" value={feed.package} on.change={apply(:package(value))}>
        for package in Package.all { <option value={package.name}>{package.many}</option> }
      </select>
      <button
        class="ghost icon small"
        aria-label="Remove {@name}"
        on.click={state.apply(:remove_feed(feed.id))}
      >
        <Icon name={icons.trash_2}/>
      </button>
    </header>
    <div class="numbers">
      <NumberField
        id="count-{feed.id}"
        label="On hand"
        aria-label="{@name} on hand"
        unit={feed.package.many}
        number={feed.count}
        on.change={apply(:count(value))}
      />
      <NumberField
        label="Weight"
        aria-label="Weight of {@name}"
        unit="{state.shelter.unit.name} each"
        number={feed.unit_weight}
        on.change={apply(:unit_weight(value))}
      />
      <p class="total">"In all"<b>{say_weight(feed.stock(), state.shelter.unit)}</b></p>
    </div>
    <div class="choices" role="group" aria-label="Animals for {@name}">
      <span>"Suits"</span>
      for group in state.shelter.groups {
        <Tick group={group} feed={feed}>{group_name(group)}</Tick>
      }
      if state.shelter.groups.is_empty() { <span>"nobody yet. Add some under Animals."</span> }
    </div>
    <DeliveryButton class="small delivery" feed={feed}/>
  </article>
}

// The same tick can be set from a group's card or from a feed's.
view Tick(group: Group, feed: Feed, children: view(), ...span) {
  <span ...>
    <label class="choice">
      <input
        type="checkbox"
        aria-label="{group_name(group)} may eat {feed_name(feed)}"
        checked={group.may_eat.has(feed.id)}
        on.change={state.apply(:group(group.id, :tick(feed.id, checked)))}
      />
      children()
    </label>
  </span>
}
