// The dead ends and chains that are left, each with a way to mend it in one click.
import icons { Icon }
import widgets/toasts
import ../dialogs/jobs
import ../register
import ../rules/changes { Forward }
import ../rules/section_forwards { pattern }
import ./parts { AddressLink, PrintBadge }

const max_listed = 5
const max_mended_at_once = 50

pub view DeadEnds() {
  live ends = register.survey.dead_ends

  <section class="to-do dead-ends">
    <header class="row">
      <h2>
        "Dead ends " <span class="badge" class.danger={not @ends.is_empty()}>{@ends.size}</span>
      </h2>
      if not @ends.is_empty() {
        <button
          class="end"
          on.click={jobs.open(:mend(@ends[..min(@ends.size, max_mended_at_once)]))}
        >
          <Icon name={icons.wrench}/>"Mend several…"
        </button>
      }
    </header>
    <ul class="list">
      for end in @ends[..min(@ends.size, max_listed)] {
        inbound = register.survey.inbound_to(end)
        <li>
          <div class="stack">
            <div class="row">
              <AddressLink address={end}/>
              if not inbound.printed.is_empty() { <PrintBadge text={inbound.printed.join(", ")}/> }
            </div>
            <small>"Reached by {inbound.summary()}"</small>
            <QuickFixes end={end}/>
          </div>
        </li>
      }
    </ul>
    <ListEnd total={@ends.size} all_clear="Every known address leads somewhere."/>
  </section>
}

pub view QuickFixes(end: Str) {
  live suggestions = register.finder.suggest(register.site, end)

  <div class="row suggestions">
    if not @suggestions.is_empty() { <span class="muted">"Forward to"</span> }
    for suggestion in @suggestions {
      page = suggestion.page
      <button class="small" aria-label="Forward {end} to {page}" on.click={forward(end, page)}>
        <parts.SuggestionLabel suggestion={suggestion}/>
      </button>
    }
  </div>
}

pub view Chains() {
  live starts = register.survey.chains
  live all_clear = if register.survey.routes.any(route => route.hops > 1) {
    "Any chain that's left starts with a section forward, and can't be shortened."
  } else {
    "Every forward takes just one hop."
  }

  <section class="to-do chains">
    <header class="row">
      <h2>
        "Chains " <span class="badge" class.warning={not @starts.is_empty()}>{@starts.size}</span>
      </h2>
      if not @starts.is_empty() {
        <button class="end" on.click={shorten(copy @starts)}>
          <Icon name={icons.scissors}/>"Shorten all"
        </button>
      }
    </header>
    <ul class="list">
      for start in @starts[..min(@starts.size, max_listed)] {
        <li>
          <ol class="stops is-chained">
            for stop in register.site.forwards.journey(start) {
              <li><AddressLink address={stop}/></li>
            }
          </ol>
          <button class="ghost small" aria-label="Shorten {start}" on.click={shorten([start])}>
            "Shorten"
          </button>
        </li>
      }
    </ul>
    <ListEnd total={@starts.size} all_clear={@all_clear}/>
  </section>
}

view ListEnd(total: Int, all_clear: Str) {
  if total == 0 {
    <p class="all-clear"><Icon name={icons.circle_check}/>{all_clear}</p>
  }
  if total > max_listed {
    <p class="muted">"And {(total - max_listed).with_commas()} more."</p>
  }
}

fn forward(from: Str, to: Str) {
  register.make_change(:forward([Forward { from, to }]), "Forwarded {from} to {to}.")
}

// This needs no dialog, since it's proved not to change where anyone ends up. It's tried on a copy
// first, to count what it shortens.
pub fn shorten(starts: [Text]) {
  var trial = copy register.site
  left = changes.shorten_chains(edit trial, starts)
  count = starts.size - left.size
  if count > 0 {
    register.make_change(:shorten(starts), "Shortened {count.with_noun("chain", "chains")}.")
  }

  first = left.first() else return
  var news = "{pattern(first.section)} wasn't shortened. {first.reason.message()}"
  if left.size > 1 {
    news.add(" {(left.size - 1).with_noun("other chain was", "other chains were")} left too.")
  }

  toasts.show(news, kind: :warning, duration: 15s)
}
