// What can be done to the address that's being traced.
import ../dialogs/jobs { Job }
import ../register
import ../rules/address { is_outside }
import ../rules/section_forwards { pattern }
import ../rules/survey { Route }
import ./to_do { QuickFixes }

pub view TraceActions(route: Route) {
  start = route.start

  if is_outside(start) { return }
  <div class="stack">
    if route.outcome is :broken { <QuickFixes end={route.end}/> }
    <div class="row">
      if route.is_chain() {
        <button class="primary" on.click={to_do.shorten([start])}>"Shorten to one hop"</button>
      }
      if route.outcome is :live {
        <JobButton label="Rename this page…" job={:rename(start)}/>
        <JobButton label="Retire this page…" job={:retire([start])}/>
      } else if route.section is some(section) {
        <JobButton label="Give it its own forward…" job={:forward(start)}/>
        <JobButton label="Remove {pattern(section)}…" job={:remove_forwards([pattern(section)])}/>
      } else if route.hops > 0 {
        <JobButton label="Change this forward…" job={:forward(start)}/>
        <JobButton label="Remove it…" job={:remove_forwards([start])}/>
      } else {
        <JobButton label="Choose a replacement…" job={:mend([start])}/>
        <JobButton label="Add a page here…" job={:add_page(start)}/>
      }
    </div>
  </div>
}

view JobButton(label: Str, job: Job) { <button on.click={jobs.open(job)}>{label}</button> }
