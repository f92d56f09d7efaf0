import icons { Icon }
import widgets/toasts
import widgets/tooltips
import ./state
import ./views/cautions { Cautions }
import ./views/editor { Editor }
import ./views/results { Results }
import ./views/toolbar { Toolbar }
import ./views/welcome { Welcome }

view Page() {
  <div class="page">
    <header class="bar">
      <h1><Icon name={icons.wheat}/>"Days of Feed Left"</h1>
      <Toolbar/>
    </header>
    <main class="desk">
      <div class="entries"><Editor/></div>
      <div class="results">
        <Cautions/>
        if state.outlook.days is some(days) { <Results days={days}/> } else { <Welcome/> }
      </div>
    </main>
    <toasts.ToastList/>
    <tooltips.Tooltips/>
  </div>
}
