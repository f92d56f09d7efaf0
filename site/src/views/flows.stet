// Draws the flows from feed to animals. The labels are HTML, so they keep their size on any screen.
import icons { Icon }
import locale
import ../rules/chosen { chosen_of }
import ../rules/outlook { Outlook }
import ../shelter/presets { animal }
import ../shelter/shelter { Shelter }
import ../shelter/wording { feed_name, group_name, say_how_long, say_weight }
import ./feed_color { feed_color }
import ./flow_layout { Bar, Ribbon, lay_out }

type Picked = feed(Size) | group(Size) | ribbon(feed: Size, group: Size)

pub view Flows(shelter: Shelter, outlook: Outlook) {
  var picked: Picked? = none
  live layout = lay_out(outlook)

  <div class="flows" style.height="{@layout.height}px" on.pointerleave={@picked = none}>
    <ul class="feeds" aria-label="Feeds">
      for bar in @layout.feeds {
        <FeedBar
          shelter={shelter}
          outlook={outlook}
          bar={bar}
          on.pointerenter={@picked = :feed(bar.at)}
          on.pointerleave={@picked = none}
        />
      }
    </ul>
    <svg
      viewBox="0 0 100 {@layout.height}"
      preserveAspectRatio="none"
      role="group"
      aria-label="Flows from feed to animals"
    >
      for ribbon in @layout.ribbons key (ribbon.feed, ribbon.group) {
        label = describe(shelter, ribbon)
        <path
          class={feed_color(ribbon.feed)}
          class.dim={not is_lit(ribbon, @picked)}
          d={ribbon.path()}
          role="img"
          aria-label={label}
          data-tip={label}
          on.pointerenter={@picked = :ribbon(ribbon.feed, ribbon.group)}
          on.pointerleave={@picked = none}
        />
      }
    </svg>
    <ul class="groups" aria-label="Groups">
      for bar in @layout.groups {
        <GroupBar
          shelter={shelter}
          outlook={outlook}
          bar={bar}
          on.pointerenter={@picked = :group(bar.at)}
          on.pointerleave={@picked = none}
        />
      }
    </ul>
  </div>

  // A phone has no room for the word in the drawing, so this also says what it looks like.
  if outlook.kept.any(weight => weight > 0) {
    <p class="legend">
      "“Kept”, the faded part of a bar, is limited feed set aside "
      "for the days after a group's other feed runs out."
    </p>
  }
  for at, group in shelter.groups {
    withheld = chosen_of(shelter.feeds, outlook.withheld_from(at)).map(feed_name)
    if not withheld.is_empty() {
      <p class="withheld">
        <Icon name={icons.hand}/>
        <span>
          "Keep "
          <b>{locale.list(withheld)}</b>
          " from "
          <b>{group_name(group)}</b>
          ", to save it for those who run short first."
        </span>
      </p>
    }
  }
}

view FeedBar(shelter: Shelter, outlook: Outlook, bar: Bar, ...li) {
  stock = outlook.rations.barn.stocks[bar.at]
  (kept, left) = (outlook.kept[bar.at], outlook.left_over(bar.at))

  <li class={feed_color(bar.at)} style.top="{bar.top}px" style.height="{bar.height}px" ...>
    <div class="words">
      <b>{feed_name(shelter.feeds[bar.at])}</b>
      <small class.wraps={kept > 0}>
        {say_weight(stock, shelter.unit)}
        if kept > 0 {
          <span class="more">", {say_weight(kept, shelter.unit)} kept"</span>
        }
        if left > 0 {
          <span class="more">", {say_weight(left, shelter.unit)} left over"</span>
        }
      </small>
    </div>
    <div class="bar">
      <div style.height="{100.0 * F64(stock - kept - left) / F64(stock)}%"></div>
      if kept > 0 {
        <div class="kept" style.height="{100.0 * F64(kept) / F64(stock)}%"></div>
      }
    </div>
  </li>
}

view GroupBar(shelter: Shelter, outlook: Outlook, bar: Bar, ...li) {
  group = shelter.groups[bar.at]

  <li
    class.short={outlook.is_short[bar.at]}
    style.top="{bar.top}px"
    style.height="{bar.height}px"
    ...
  >
    <div class="bar"></div>
    <span class="picture" aria-hidden="true">{animal(group.species).picture}</span>
    <div class="words">
      <b>{group_name(group)}</b>
      <small>
        <span class="more">"{say_weight(outlook.rations.total(bar.at), shelter.unit)} for "</span>
        <span class="days">{say_how_long(outlook.lasts(bar.at))}</span>
      </small>
    </div>
  </li>
}

fn describe(shelter: Shelter, ribbon: Ribbon) -> Text {
  (feed, group) = (shelter.feeds[ribbon.feed], shelter.groups[ribbon.group])
  "{feed_name(feed)} to {group_name(group)}: {say_weight(ribbon.weight, shelter.unit)}"
}

fn is_lit(ribbon: Ribbon, picked: Picked?) -> Bool {
  match picked {
    none => true
    some(:feed(feed)) => ribbon.feed == feed
    some(:group(group)) => ribbon.group == group
    some(:ribbon(feed, group)) => ribbon.feed == feed and ribbon.group == group
  }
}
