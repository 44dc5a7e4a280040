import icons { Icon }
import widgets/toasts
import widgets/tooltips
import ./rules/focus { Facet }
import ./state
import ./views/facets { FacetList }
import ./views/files_dialog { FilesButton }
import ./views/flow_chart { FlowChart }
import ./views/proposal { ProposalDialog }
import ./views/ranking { Ranking }
import ./views/student_sheet { StudentSheet }
import ./views/summary { Summary }
import ./views/tables { Tables }
import ./views/trials { Trials }

view Page() {
  <div class="page">
    <header class="masthead">
      <h1><Icon name={icons.graduation_cap}/>"Credits Lost in Transfer"</h1>
      <span class="source-name muted">
        if state.files.is_sample {
          "Larkfield University, a made-up sample"
        } else {
          "Your own files"
        }
      </span>
      <FilesButton/>
    </header>
    if state.files.problem is some(problem) {
      <p class="alert warning">"Your files need mending. {problem}"</p>
    }
    <main class="dashboard">
      <div class="area-summary"><Summary/></div>
      <div class="area-facets">
        for facet in Facet.all { <FacetList facet={facet}/> }
      </div>
      <div class="area-flow"><FlowChart/><Trials/></div>
      <div class="area-gaps"><Ranking/></div>
      <div class="area-tables"><Tables/></div>
    </main>
    <ProposalDialog/>
    <StudentSheet/>
    <toasts.ToastList/>
    <tooltips.Tooltips/>
  </div>
}
