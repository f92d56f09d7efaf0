import icons { Icon }
import ./state
import ./views/editor { Editor }
import ./views/headline { Headline }

view Page() {
  <div class="page">
    <header class="bar">
      <h1><Icon name={icons.wheat}/>"Days of Feed Left"</h1>
    </header>
    <main class="desk">
      <div class="entries"><Editor/></div>
      <div class="results">
        if state.outlook.days is some(days) {
          <Headline shelter={state.shelter} outlook={state.outlook} days={days}/>
        }
      </div>
    </main>
  </div>
}
