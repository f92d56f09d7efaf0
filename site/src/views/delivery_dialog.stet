// The button on a feed's card that adds a delivery, and the question that it opens.
import icons { Icon }
import widgets/dialog
import widgets/toasts
import ../shelter/delivery { Delivery, Destination, Refusal }
import ../shelter/shelter { Feed, Number, Package, max_number }
import ../shelter/wording { feed_name, say_feed, say_packages, say_weight }
import ../state
import ./number_field { NumberField }

var destination: Destination? = none
live open_feed = @destination?.feed_in(state.shelter)

// Another tab may remove the feed, or make it another. If it then undoes that, the question
// shouldn't come back.
task notice_a_lost_feed {
  run while @destination is not none and @open_feed is none

  give_up()
}

fn give_up() {
  to = copy @destination else return
  @destination = none
  say_nothing_was_added(say_feed(to.name))

  // The focus would go back to the button, which may now be for another feed.
  Window.focus_match(".editor [role=tab][aria-selected=true]", 0)
}

// Nobody may be looking at this tab, so the message waits for them.
action say_nothing_was_added(name: Text) {
  restart if running

  _ = await toasts.show_with_button(
    "Nothing was added to {name}. "
      + "Another tab removed that feed, or changed its name, its package or the unit.",
    "OK",
    kind: :warning,
    duration: 0s,
  )
}

fn ask_about(feed: Feed) {
  // Left there, the old message would be taken to mean that this delivery wasn't added either.
  say_nothing_was_added.stop()
  @destination = Destination(feed, state.shelter)
}

pub view DeliveryButton(feed: Feed, ...button) {
  <button
    id="delivery-{feed.id}"
    aria-label="Add a delivery of {feed_name(feed)}"
    on.click={ask_about(feed)}
    ...
  >
    <Icon name={icons.truck}/>"Add a delivery"
  </button>
}

// This is drawn outside the entries. Turning a tablet can hide those, and a hidden dialog would
// still block the page.
pub view DeliveryDialog() {
  if @open_feed is some(feed) { <Question feed={feed} key={feed.id}/> }
}

view Question(feed: Feed) {
  var count: Number? = none
  var unit_weight = feed.unit_weight
  var refusal: Refusal? = none
  live title = "Add a delivery of {feed_name(feed)}"

  fn close() {
    @destination = none

    // Safari doesn't focus a button that's clicked, so the dialog has nowhere to give it back to.
    Window.focus("delivery-{feed.id}")
  }

  fn add() {
    to = copy @destination else return
    delivery = Delivery { count: @count, unit_weight: @unit_weight }
    @refusal = state.apply(:delivery(to, delivery))
    if @refusal is not none { return }

    // Another tab may have only just removed the feed, or made it another.
    if to.feed_in(state.shelter) is some(stacked) {
      toasts.show(say_stack(stacked), kind: :success)
      close()
    } else {
      give_up()
    }
  }

  <dialog.AlertDialog aria-labelledby="delivery-title" on.close={close()}>
    <form on.submit={add()} on.input={@refusal = none}>
      <h2 id="delivery-title">{@title}</h2>
      <div class="numbers">
        <NumberField
          label="How many came"
          aria-label="How many came"
          unit={feed.package.many}
          number={@count}
          on.change={@count = value}
        />
        <NumberField
          label="What one weighs"
          aria-label="What one weighs"
          unit={state.shelter.unit.name}
          number={@unit_weight}
          on.change={@unit_weight = value}
        />
      </div>
      if @refusal is some(refusal) {
        <p class="alert danger" role="alert">"Not added. {say_refusal(refusal, feed.package)}"</p>
      }
      <footer>
        <button type="button" on.click={close()}>"Cancel"</button>
        <button class="primary">"Add to the stack"</button>
      </footer>
    </form>
  </dialog.AlertDialog>
}

fn say_stack(feed: Feed) -> Text {
  packages = say_packages((feed.count else 0).units, feed.package)
  "{feed_name(feed)} now has {packages} of {say_weight(feed.weight_of_one(), state.shelter.unit)}."
}

fn say_refusal(refusal: Refusal, package: Package) -> Text {
  match refusal {
    :feed_not_counted => "This feed's card needs both a number on hand and a weight first."
    :no_count => "Enter how many {package.many} came, as a number above 0."
    :no_weight => "Enter what one {package.one} weighs, as a number above 0."
    :too_many => "That would make more than {max_number.with_commas()} {package.many}."
    :lost_in_rounding => "Rounding the average weight would take more off this stack than came. "
      + "Add the delivery as a feed of its own."
  }
}
