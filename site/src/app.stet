import icons { Icon }
import widgets/tooltips
import ./state
import ./views/editor { Editor }
import ./views/flows { Flows }
import ./views/headline { Headline }

view Page() {
  <div class="page">
    <header class="bar">
      <h1><Icon name={icons.wheat}/>"Days of Feed Left"</h1>
    </header>
    <main class="desk">
      <div class="entries"><Editor/></div>
      <div class="results">
        if state.outlook.days is some(days) {
          <Headline shelter={state.shelter} outlook={state.outlook} days={days}/>
          <section class="panel" aria-label="Who eats what">
            <hgroup>
              <h2>"Who eats what"</h2>
              <p>"Each feed is kept for the groups that would run short soonest without it."</p>
            </hgroup>
            <Flows shelter={state.shelter} outlook={state.outlook}/>
          </section>
        }
      </div>
    </main>
    <tooltips.Tooltips/>
  </div>
}
