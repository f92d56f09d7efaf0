// Says when the answer isn't the whole truth: it's for the example, leaves something out, or is
// old.
import icons { Icon }
import ../shelter/shelter { Shelter }
import ../shelter/wording { feed_name, group_name, recount_warning, say_days }
import ../state
import ./questions
import ./warning { Warning, WarningText, no_limit_warning }

pub view Cautions() {
  live age = state.count_age

  if state.is_unreadable {
    <Caution>
      "What was saved in this browser couldn't be read, so the example is shown instead."
    </Caution>
  }
  if state.is_example {
    <div class="note example">
      <p>"This is an example fairground. Change any number to see what happens."</p>
      <button class="small screen-only" on.click={questions.start_empty()}>"Start my own"</button>
    </div>
  }
  for warning in warnings_of(state.shelter) key warning.detail {
    <Caution><WarningText warning={warning}/></Caution>
  }
  if state.shelter.is_out_of_date {
    <Age>" {recount_warning}"</Age>
  } else if state.outlook.days is some(days) and @age != 0 {
    <Age>
      if @age >= days {
        " By that count, there isn't enough for today. Count it again."
      } else if @age > 0 {
        " That leaves {say_days(days - @age)} from today. Count it again to be sure."
      }
    </Age>
  }
}

fn warnings_of(shelter: Shelter) -> List<Warning> {
  groups = Warning {
    why: "Not counted yet",
    names: shelter.uncounted_groups().map(group_name),
    detail: "With their head count and daily need, the feed may run out sooner.",
  }

  feeds = Warning {
    why: "Not counted yet",
    names: shelter.uncounted_feeds().map(feed_name),
    detail: "A feed needs both a number on hand and a weight.",
  }

  [groups, no_limit_warning(shelter), feeds].filter(warning => not warning.names.is_empty())
}

// Says when the stock was counted, unless that was today, and then what follows from that.
view Age(children: view()) {
  live age = state.count_age

  <div class="note caution" role="status">
    <Icon name={icons.calendar_clock}/>
    <p>
      if @age < 0 {
        <b>"The count is dated {say_days(-@age)} from now."</b>" Every date below runs from then."
      } else if @age > 0 {
        <b>"The stock was counted {say_days(@age)} ago."</b>
      }
      children()
    </p>
    // Dating today's count today would change nothing.
    if @age != 0 {
      <button class="small screen-only" on.click={questions.date_count_today()}>
        "These are today's counts"
      </button>
    }
  </div>
}

view Caution(children: view()) {
  <div class="note caution" role="status"><Icon name={icons.triangle_alert}/><p>children()</p></div>
}
