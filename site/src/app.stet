import icons { Icon }
import site
import widgets/tooltips
import ./panel/panel { Panel }
import ./tide_bar { TideBar }
import ./map/map { SurveyMap }

const config = site.Config { base: "./" }

view Page() {
  <div class="app">
    <header class="top">
      <h1><Icon name={icons.waves}/>"Contours and Creeping Water"</h1>
    </header>
    <main>
      <section class="drawing" aria-label="The survey">
        <SurveyMap/>
        <TideBar/>
      </section>
      <Panel/>
    </main>
    <tooltips.Tooltips/>
  </div>
}
