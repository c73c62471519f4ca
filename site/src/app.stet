import site
import widgets/dialog
import widgets/toasts
import widgets/tooltips
import ./commands
import ./desk
import ./files
import ./help { Help }
import ./map/map { SurveyMap }
import ./map/margins
import ./panel/panel { Panel }
import ./rules/measuring { Measurements }
import ./tide_bar { TideBar }
import ./tool_bar { ToolBar }
import ./top_bar { TopBar }

const config = site.Config { base: "./" }

// Undo doesn't outlast the tab, so nobody's only copy of their work is erased without a yes. A yes
// is only for the survey that was asked about, which another tab may change meanwhile.
spec fn is_let_go() -> Bool {
  files.has_another_copy() returned true
    or (dialog.confirm returned true and desk.has_changed_since returned false)
}

claim before desk.open(_) { is_let_go() }

claim before desk.take_in(measurements) {
  is_let_go() or Measurements.losses_in(measurements) returned none
}

view Page() {
  <div class="app" on.keydown={commands.hear(event)}>
    <TopBar/>
    <main>
      <section class="drawing" aria-label="The survey">
        <ToolBar/>
        <SurveyMap/>
        <TideBar/>
        <margins.Key/>
      </section>
      <Panel/>
    </main>
    if commands.shows_help { <Help/> }
    <dialog.ConfirmDialog/>
    <toasts.ToastList/>
    <tooltips.Tooltips/>
  </div>
}
