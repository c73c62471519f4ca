import icons { Icon }
import site
import widgets/toasts
import widgets/tooltips
import ./map/margins
import ./panel/panel { Panel }
import ./tide_bar { TideBar }
import ./tool_bar { ToolBar }
import ./commands
import ./desk
import ./map/map { SurveyMap }

const config = site.Config { base: "./" }

view Page() {
  <div class="app" on.keydown={commands.hear(event)}>
    <header class="top">
      <h1><Icon name={icons.waves}/>"Contours and Creeping Water"</h1>
      <button
        class="ghost icon"
        aria-label="Undo"
        data-tip="Undo"
        disabled={not desk.can_undo}
        on.click={commands.run(:undo)}
      >
        <Icon name={icons.undo_2}/>
      </button>
      <button
        class="ghost icon"
        aria-label="Redo"
        data-tip="Redo"
        disabled={not desk.can_redo}
        on.click={commands.run(:redo)}
      >
        <Icon name={icons.redo_2}/>
      </button>
    </header>
    <main>
      <section class="drawing" aria-label="The survey">
        <ToolBar/>
        <SurveyMap/>
        <TideBar/>
        <margins.Key/>
      </section>
      <Panel/>
    </main>
    <toasts.ToastList/>
    <tooltips.Tooltips/>
  </div>
}
