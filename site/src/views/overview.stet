// How the site stands, and what to mend next.
import ../register
import ../rules/survey { Outcome }
import ./address_map { AddressMap }
import ./parts { OutcomeLabel }
import ./to_do { Chains, DeadEnds }

pub view Overview() {
  live routes = register.survey.routes
  live working = @routes.count(route => route.outcome != :broken)

  <header>
    <hgroup>
      <h1>{register.site.domain}</h1>
      <p>
        "{@working.with_commas()} of {@routes.size.with_noun("known address leads", "known addresses lead")} somewhere."
      </p>
    </hgroup>
  </header>
  <dl class="stats">
    for outcome in Outcome.all {
      <div>
        <dt><OutcomeLabel outcome={outcome}/></dt>
        <dd>{@routes.count(route => route.outcome == outcome).with_commas()}</dd>
      </div>
    }
  </dl>
  <AddressMap/>
  <div class="columns to-dos">
    <DeadEnds/>
    <Chains/>
  </div>
}
