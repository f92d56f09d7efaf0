// What to ask for, and the choice of feed for each group that lacks some.
import icons { Icon }
import widgets/toasts
import ../rules/request { can_supply }
import ../shelter/message {
  request_message, say_due, say_groups, say_not_limited, say_order, say_size,
}
import ../shelter/shelter { Shelter }
import ../shelter/supply { Supply }
import ../shelter/wording { feed_name, group_name, recount_warning, say_date, say_weight }
import ../state
import ./feed_color { feed_color }

pub view RequestPanel(shelter: Shelter, supply: Supply) {
  live missing = supply.request.missing.sum()
  live through = say_date(shelter.counted_on, days: supply.target - 1)

  <section class="panel request" aria-label="What to request">
    <header>
      <hgroup>
        <h2>"What to request"</h2>
        if @missing > 0 {
          <p>
            "Feeding everyone through {@through} takes {say_weight(@missing, shelter.unit)} more."
          </p>
        }
      </hgroup>
      if @missing > 0 {
        <button class="primary screen-only" on.click={copy_text(request_message(shelter, supply))}>
          <Icon name={icons.clipboard_copy}/>"Copy the request"
        </button>
      }
    </header>
    if shelter.is_out_of_date { <p class="alert warning">{recount_warning}</p> }
    if @missing == 0 {
      <p class="covered">
        <Icon name={icons.circle_check}/>
        "Nothing. What's on hand feeds everyone through {@through}."
      </p>
    } else {
      <ul class="lines">
        for line in supply.lines {
          <li class={feed_color(line.feed)}>
            <strong>{say_order(shelter, line)}</strong>
            <span>"{say_size(shelter, line)}, for {say_groups(shelter, supply, line)}"</span>
            <span class="due">"Needed {say_due(shelter, line.due)}"</span>
          </li>
        }
      </ul>
      <ul class="lacks">
        for at, group in shelter.groups {
          if supply.missing(at) > 0 {
            <Lack shelter={shelter} supply={supply} at={at}/>
          }
        }
      </ul>
    }
  </section>
}

view Lack(shelter: Shelter, supply: Supply, at: Size) {
  live group = shelter.groups[at]
  live name = group_name(@group)
  live remainder = supply.herd.remainder_of(at)
  live allowance = supply.herd.allowance_of(at)

  <li>
    <span><b>{@name}</b>": {say_weight(supply.missing(at), shelter.unit)} short"</span>
    // An allowance may have any ticked feed, so its source is the one that was chosen.
    if supply.request.sources[@allowance] is some(source)
        and supply.uncovered(at) < supply.missing(at) {
      <label class="inline">
        "Feed to ask for"
        <select
          aria-label="Feed to ask for {@name}"
          value={shelter.feeds[source].id}
          on.change={state.apply(:group(@group.id, :ask_for(value)))}
        >
          for place, feed in shelter.feeds {
            if can_supply(supply.herd.barn, supply.unit_weights, at, place) {
              <option value={feed.id}>{feed_name(feed)}</option>
            }
          }
        </select>
      </label>
      if supply.request.sources[@remainder] is some(unlimited)
          and unlimited != source
          and supply.request.missing[@remainder] > 0 {
        <span class="divided">
          "{feed_name(shelter.feeds[source])} is limited, so "
          "{say_weight(supply.request.missing[@remainder], shelter.unit)} of that is asked for in "
          "{feed_name(shelter.feeds[unlimited])}."
        </span>
      }
    }
    if say_not_limited(shelter, supply, at) is some(words) {
      <span class="stranded">
        "Not covered. {words} Tick an unlimited feed for them, and give it a weight."
      </span>
    } else if supply.uncovered(at) > 0 {
      <span class="stranded">"Not covered. Tick a feed for them, and give it a weight."</span>
    }
  </li>
}

action copy_text(text: Text) {
  skip if running

  if await Clipboard.write(text) {
    toasts.show("The request is copied, ready to paste into a message.", kind: :success)
  } else {
    toasts.show(
      "This browser wouldn't copy it. Select the request and copy it by hand.",
      kind: :error,
    )
  }
}
