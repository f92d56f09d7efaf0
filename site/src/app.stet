import icons { Icon }
import widgets/dialog
import widgets/toasts
import widgets/tooltips
import ./shelter/wording { recount_warning, say_days }
import ./state
import ./views/cautions { Cautions }
import ./views/delivery_dialog { DeliveryDialog }
import ./views/editor { Editor }
import ./views/results { Results }
import ./views/toolbar { Toolbar }
import ./views/undo_keys { keep_text_in_its_field, keep_undo_to_the_focus }
import ./views/welcome { Welcome }

// A narrow screen has room for one of these at a time.
type Pane = plan | entries

view Page() {
  var pane = Pane.plan

  fn show(chosen: Pane) {
    @pane = chosen
    Window.scroll_to("top")
  }

  <div
    class="page showing-{@pane.name}"
    id="top"
    on.beforeinput={keep_undo_to_the_focus(event)}
    on.dragstart={keep_text_in_its_field(event)}
  >
    <header class="bar">
      <h1><Icon name={icons.wheat}/>"Days of Feed Left"</h1>
      <Toolbar/>
    </header>
    <main class="desk">
      <div class="entries"><Editor/></div>
      <div class="results">
        <Cautions/>
        if state.outlook.days is some(days) { <Results days={days}/> } else { <Welcome/> }
        <p class="fine-print">
          "A given weight of any suitable feed is counted as meeting that much of a group's need. "
          "Nothing is allowed for waste, and diets aren't balanced, so ask a vet what suits each group. "
          "What you enter stays in this browser."
        </p>
      </div>
    </main>
    <nav class="panes" aria-label="Parts of the page">
      // The entries hide the plan and its note, but the button below still gives the answer.
      if @pane == :entries and state.shelter.is_out_of_date {
        <p class="recount" role="status">{recount_warning}</p>
      }
      <button class="plain" aria-pressed={@pane == :entries} on.click={show(:entries)}>
        <Icon name={icons.pencil}/>"Animals and feed"
      </button>
      <button class="plain" aria-pressed={@pane == :plan} on.click={show(:plan)}>
        <Icon name={icons.calendar_days}/>
        if state.outlook.days is some(days) { "Plan: {say_days(days)}" } else { "Plan" }
      </button>
    </nav>
    <DeliveryDialog/>
    <dialog.ConfirmDialog/>
    <toasts.ToastList/>
    <tooltips.Tooltips/>
  </div>
}
