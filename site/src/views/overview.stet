// How the site stands, and what to mend next.
import ../navigation
import ../register
import ../rules/survey { Outcome }
import ./address_map { AddressMap }
import ./parts { LinkLoops, OutcomeLabel }
import ./to_do { Chains, DeadEnds }

pub view Overview() {
  live routes = register.survey.routes
  live working = @routes.count(route => route.outcome != :broken)

  <header>
    <hgroup>
      <h1>{register.site.domain}</h1>
      <p>
        if register.is_sample { "This is a sample site to try things on. " }
        "{@working.with_commas()} of {@routes.size.with_noun("known address leads", "known addresses lead")} somewhere."
      </p>
    </hgroup>
    if register.is_sample {
      <a class="button primary" href={navigation.link_to(:paste)}>"Start with your own site"</a>
    }
  </header>
  <LinkLoops/>
  <dl class="stats">
    for outcome in Outcome.all {
      <div>
        <dt><OutcomeLabel outcome={outcome}/></dt>
        <dd>{@routes.count(route => route.outcome == outcome).with_commas()}</dd>
      </div>
    }
  </dl>
  <AddressMap/>
  <div class="columns to-dos">
    <DeadEnds/>
    <Chains/>
  </div>
}
