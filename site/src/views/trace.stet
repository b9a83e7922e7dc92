// Follows one address from stop to stop, and shows what else ends up in the same place.
import icons { Icon }
import router
import extra/tree_view
import extra/viewers/trees
import widgets/dialog
import ../navigation
import ../register
import ../rules/address { is_outside }
import ../rules/section_forwards { is_section_pattern, pattern }
import ../rules/survey { Inbound, Route }
import ./parts { AddressField, AddressLink, OutcomeLabel, PrintBadge }
import ./trace_actions { TraceActions }

pub view TraceBox() {
  var typed = ""
  live known = register.survey.routes.map(route => route.start)

  fn open(text: Text) {
    if text.is_blank() { return }
    router.push(navigation.trace_link(text.trim()))
    @typed = ""
  }

  <form class="trace-box" role="search" on.submit={open(copy @typed)}>
    <AddressField
      aria-label="Address to trace"
      placeholder="Trace any address"
      text={@typed}
      choices={@known}
      on.input={@typed = value}
      on.pick={open(value)}
    />
    <button aria-label="Trace">
      <Icon name={icons.route}/><span class="wide-only">"Trace"</span>
    </button>
  </form>
}

pub view TraceSheet(typed: Str) {
  live parsed = address.parse(typed, register.site.domain)
  live is_pattern = @parsed is some(path) and address.is_pattern(typed, path)
  live start = if @is_pattern { none } else { @parsed }

  <dialog.Sheet
    side={:right}
    class="trace"
    aria-label="Journey"
    on.close={navigation.close_trace()}
  >
    <header class="row">
      <h2 class="address">{@start else typed}</h2>
      <button class="ghost icon end" aria-label="Close" on.click={navigation.close_trace()}>
        <Icon name={icons.x}/>
      </button>
    </header>
    if @start is some(start) {
      route = survey.route(register.site, start)
      <Journey route={route}/>
      <TraceActions route={route}/>
      <Arrivals route={route} key={route.end}/>
    } else if @is_pattern {
      <p class="alert">{address.pattern_refusal}</p>
    } else {
      <p class="alert">"That isn't an address. One starts with / or https://."</p>
    }
  </dialog.Sheet>
}

view Journey(route: Route) {
  <p class="verdict">
    if not is_outside(route.start) { <OutcomeLabel outcome={route.outcome}/> }
    <span>{verdict(route)}</span>
  </p>
  <ol class="journey is-{route.outcome.name}">
    for stop in register.site.forwards.journey(route.start) {
      <li>
        <AddressLink address={stop}/>
        if register.site.printed.get(stop) is some(note) {
          <PrintBadge text={if note.is_empty() { "In print" } else { note }}/>
        }
        <small>{describe_stop(stop)}</small>
      </li>
    }
  </ol>
}

view Arrivals(route: Route) {
  live inbound = inbound_with(route)

  <section class="stack">
    <hgroup>
      <h3>"Everything that ends at {route.end}"</h3>
      <p>{@inbound.summary()}</p>
    </hgroup>
    if not @inbound.forwards.is_empty() {
      <ForwardTree route={route} forwards={@inbound.forwards}/>
    }
    <ul class="list linked-from">
      for link in @inbound.links key (link.page, link.target) {
        <li>
          <div>"Linked from " <AddressLink address={link.page}/></div>
          if link.target != route.end { <small class="muted">"by way of {link.target}"</small> }
        </li>
      }
    </ul>
  </section>
}

// With no loops, the forwards that end at one address make a tree that has it as the root.
view ForwardTree(route: Route, forwards: [Text]) {
  live outline = trees.from_records(
    [route.end] + forwards,
    path => tree_item(path),
    path => register.site.forwards.hop(path),
  )
  live tree = tree_view.tree(
    @outline,
    selected: route.start,
    selects_branches: true,
    on.select: if not is_section_pattern(value) { router.push(navigation.trace_link(value)) },
  )

  <tree_view.Rows tree={@tree} label="Forwards that end here" class="forward-tree"/>
}

// A section forward sends on addresses that nothing names, and the traced one may be among them.
fn inbound_with(route: Route) -> Inbound {
  known = register.survey.inbound_to(route.end)
  passed = register.site.forwards.journey(route.start)[..route.hops]
  Inbound { ..known, forwards: Set.of(known.forwards + passed).into_list() }
}

fn tree_item(path: Str) -> trees.Item {
  detail = if register.site.printed.has(path) { "in print" } else { "" }
  trees.Item { id: path, label: path, detail, starts_open: true }
}

fn verdict(route: Route) -> Text {
  ending = match route.outcome {
    :broken => "Visitors find no page"
    _ if is_outside(route.end) => "Visitors leave for another website"
    else => "Visitors arrive"
  }

  if route.hops == 0 {
    "{ending}."
  } else {
    "{ending} after {route.hops.with_noun("forward", "forwards")}."
  }
}

fn describe_stop(stop: Str) -> Text {
  site = register.site
  if site.forwards.targets.has(stop) { return "Forwards to" }
  if site.forwards.sending_section(stop) is some(section) {
    return "Forwards by {pattern(section)} to"
  }

  if site.pages.get(stop) is some(page) {
    return if page.title.is_empty() { "A live page" } else { page.title }
  }

  if site.retired.has(stop) { return "Retired with no replacement" }
  if is_outside(stop) { "Another website, which isn't checked" } else { "There's no page here" }
}
