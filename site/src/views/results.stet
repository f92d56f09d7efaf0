// Everything that's worked out from the entries, from the answer down.
import icons { Icon }
import ../shelter/supply { TargetProblem, max_target_days }
import ../shelter/wording { say_date }
import ../state
import ./flows { Flows }
import ./headline { Headline }
import ./request_panel { RequestPanel }
import ./runway { Runway }
import ./sheet { Sheet }

pub view Results(days: Int) {
  <Headline shelter={state.shelter} outlook={state.outlook} days={days}>
    if state.supply is some(supply) and supply.target > days {
      <button class="plain jump screen-only" on.click={Window.scroll_to("target")}>
        "See what to request to reach {say_date(state.shelter.counted_on, days: supply.target - 1)}"
        <Icon name={icons.arrow_down}/>
      </button>
    }
  </Headline>
  <Sharing/>
  <Target/>
  if state.supply is some(supply) {
    <RequestPanel shelter={state.shelter} supply={supply}/>
  }
  <Sheet forecast={state.forecast}/>
}

view Sharing() {
  var wants_preview = false
  live preview = if state.supply is some(supply) and supply.request.units.any(units => units > 0) {
    some(supply.after)
  } else {
    none
  }

  <section class="panel" aria-label="Who eats what">
    <header>
      <hgroup>
        <h2>"Who eats what"</h2>
        if @wants_preview and @preview is not none {
          <p>"How the stock would be shared if the request were already here."</p>
        } else {
          <p>"Each feed goes to the groups that would run short soonest without it."</p>
        }
      </hgroup>
      if @preview is not none {
        <div class="segmented screen-only" role="group" aria-label="Stock to draw">
          <button aria-pressed={not @wants_preview} on.click={@wants_preview = false}>
            "On hand"
          </button>
          <button aria-pressed={@wants_preview} on.click={@wants_preview = true}>
            "With the request"
          </button>
        </div>
      }
    </header>
    <Flows
      shelter={state.shelter}
      outlook={if @wants_preview and @preview is some(after) { after } else { state.outlook }}
    />
  </section>
}

view Target() {
  <section class="panel" id="target" aria-label="How long each group lasts">
    <header>
      <h2>"How long each group lasts"</h2>
      <label class="inline">
        "Feed everyone through"
        <input
          type="date"
          required
          value={state.shelter.target}
          on.change={state.apply(:target(value))}
        />
      </label>
    </header>
    if state.target is :refused(problem) {
      <p class="alert warning" role="alert">{say_problem(problem)}</p>
    }
    <Runway shelter={state.shelter} outlook={state.outlook} target={state.supply?.target}/>
  </section>
}

fn say_problem(problem: TargetProblem) -> Text {
  match problem {
    :before_the_count => "That date is before the stock was counted. Choose a later one."
    :too_far => "A request can cover {max_target_days} days at most. Choose an earlier date."
  }
}
