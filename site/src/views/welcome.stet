// Stands in for the results while no animal needs feed.
import ../state
import ./questions

pub view Welcome() {
  <section class="panel welcome" aria-label="Getting started">
    <p class="herd" aria-hidden="true">"🐎 🐐 🐄"</p>
    <h2>"Who has come in?"</h2>
    <ol>
      <li>
        "Add each group of " <b>"animals"</b> ", with its head count and what one eats in a day."
      </li>
      <li>"Add the " <b>"feed"</b> " on hand, in bales and bags."</li>
      <li>"Tick what each group " <b>"may eat"</b> "."</li>
    </ol>
    if state.is_empty {
      <button on.click={questions.show_example()}>"Show the example"</button>
    }
  </section>
}
