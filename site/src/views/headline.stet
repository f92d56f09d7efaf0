// The answer, who runs short first, and why.
import icons { Icon }
import locale
import ../rules/chosen { chosen_of }
import ../rules/outlook { Outlook }
import ../shelter/shelter { Shelter }
import ../shelter/wording { feed_name, group_name, say_date, say_days, say_weight }

pub view Headline(shelter: Shelter, outlook: Outlook, days: Int, children: view()) {
  short = chosen_of(shelter.groups, outlook.is_short).map(group_name)

  <section class="headline" aria-label="The answer">
    <h2>
      <strong class.long={days > 9999}>{days.with_commas()}</strong>
      <span>
        if days == 1 { " day of feed" } else { " days of feed" }
      </span>
    </h2>
    <div>
      <p class="through">
        if days == 0 {
          "There isn't enough to feed everyone on {say_date(shelter.counted_on)}."
        } else {
          "Everyone is fully fed through {say_date(shelter.counted_on, days: days - 1)}."
        }
      </p>
      <p class="first">
        <Icon name={icons.triangle_alert}/>
        <span>"First to run short: " <b>{locale.list(short)}</b></span>
      </p>
      <p class="why">{reason(shelter, outlook, days)}</p>
      children()
    </div>
  </section>
}

// This is a sum that the reader can check by hand, and that shows why no other sharing would do
// better.
fn reason(shelter: Shelter, outlook: Outlook, days: Int) -> Text {
  feeds = chosen_of(shelter.feeds, outlook.is_scarce).map(feed_name)
  (need, stock, unit) = (outlook.short_need(), outlook.scarce_stock(), shelter.unit)
  at_limit = chosen_of(shelter.groups, outlook.at_their_limit()).map(group_name)
  needs = "They need {say_weight(need, unit)} a day"
  sum = if feeds.is_empty() {
    "{needs}, and no {if at_limit.is_empty() { "" } else { "unlimited " }}feed is marked as suitable for them."
  } else {
    "{needs}, and all that they may eat ({locale.list(feeds)}) comes to {say_weight(stock, unit)}. "
      + "That's {say_weight(outlook.lack(days + 1), unit)} short of {say_days(days + 1)}."
  }

  if at_limit.is_empty() { return sum }
  "{sum} This leaves out the limited feed for {locale.list(at_limit)}, who are at their limit."
}
