import site
import widgets/dialog
import widgets/toasts
import widgets/tooltips
import ./commands
import ./desk
import ./files
import ./help { Help }
import ./map/map { SurveyMap }
import ./map/margins
import ./panel/panel { Panel }
import ./tide_bar { TideBar }
import ./tool_bar { ToolBar }
import ./top_bar { TopBar }

const config = site.Config { base: "./" }

// Undo doesn't outlast the tab, so nobody's only copy of a survey is replaced without a yes.
claim before desk.open(_) {
  files.has_another_copy() returned true or dialog.confirm returned true
}

view Page() {
  <div class="app" on.keydown={commands.hear(event)}>
    <TopBar/>
    <main>
      <section class="drawing" aria-label="The survey">
        <ToolBar/>
        <SurveyMap/>
        <TideBar/>
        <margins.Key/>
      </section>
      <Panel/>
    </main>
    if commands.shows_help { <Help/> }
    <dialog.ConfirmDialog/>
    <toasts.ToastList/>
    <tooltips.Tooltips/>
  </div>
}
