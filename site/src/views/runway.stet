// A bar for each group's days, beside a line for the target.
import ../rules/outlook { Outlook }
import ../shelter/shelter { Shelter }
import ../shelter/wording { group_name, say_date, say_days }
import ./flow_layout { order_groups }

pub view Runway(shelter: Shelter, outlook: Outlook, target: Int?) {
  longest = outlook.own_days.map(days => days else 0).max() else 0

  // A group with months of feed runs off the end, so that the others can still be told apart.
  span = if target is some(days) { days + days.ceil_div(4) } else { max(longest, 1) }

  <ul class="runway" aria-label="Days for each group">
    for place, at in order_groups(outlook) key shelter.groups[at].id {
      days = outlook.own_days[at] else 0
      <li class.short={outlook.is_short[at]} class.enough={target is some(goal) and days >= goal}>
        <b>{group_name(shelter.groups[at])}</b>
        <div class="track" aria-hidden="true">
          <div class="fed" class.beyond={days > span} style.width="{percent(days, span)}%"></div>
          if target is some(goal) {
            <div class="goal" style.width="{percent(goal, span)}%">
              if place == 0 { <span>"Target: {say_days(goal)}"</span> }
            </div>
          }
        </div>
        <p>
          <strong>{say_days(days)}</strong>", short from {say_date(shelter.counted_on, days: days)}"
        </p>
      </li>
    }
  </ul>
}

fn percent(days: Int, span: Int) -> F64 { 100.0 * F64(min(days, span)) / F64(span) }
