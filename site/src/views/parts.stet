// Small pieces that several screens share.
import icons { Icon }
import text_search
import extra/data_table
import widgets/combobox
import ../navigation
import ../register
import ../rules/section_forwards { is_section_pattern }
import ../rules/suggest { Suggestion }
import ../rules/survey { Outcome }

const max_options = 8

// Wherever an address is shown, it opens its own journey. A section forward's pattern has none.
pub view AddressLink(address: Str) {
  if is_section_pattern(address) {
    <span class="address">{address}</span>
  } else {
    <a class="address" href={navigation.trace_link(address)}>{address}</a>
  }
}

pub view LinkLoops() {
  live loops = survey.link_loops(register.site)

  if @loops.is_empty() { return }
  <div class="alert danger link-loops">
    <ul>
      for it in @loops key (it.short_link, it.target) {
        <li>
          <AddressLink address={it.target}/>
          " loops through {it.short_link}, its own short link. Forward it somewhere else."
        </li>
      }
    </ul>
  </div>
}

pub view OutcomeLabel(outcome: Outcome) {
  <span class="outcome is-{outcome.name}">{outcome.label}</span>
}

pub fn outcome_column() -> data_table.Column {
  options = Outcome.all.map(it => data_table.FilterOption { value: it.name, label: it.label })
  data_table.column("outcome", "Outcome", options: options)
}

pub view PrintBadge(text: Str) {
  <span class="badge in-print"><Icon name={icons.printer}/>{text}</span>
}

pub view SuggestionLabel(suggestion: Suggestion) {
  <Icon name={icons.corner_down_right}/>
  <span class="address">{suggestion.page}</span>
  <span class="muted">{suggestion.reason.label}</span>
}

// Takes any text, and offers those of `choices` whose address or title matches it.
pub view AddressField(text: Str, choices: [Text], on.input: Text, on.pick: Text, ...input) {
  live options = matching(choices, text).filter(path => path != text)

  <combobox.Combobox
    class="address"
    autocapitalize="off"
    spellcheck="false"
    text={text}
    options={@options}
    no_options=""
    on.input={on.input(value)}
    on.pick={on.pick(value)}
    ...
  >
    view row(path) {
      <span class="address">{path}</span>
      <small class="muted">{title_of(path)}</small>
    }
  </combobox.Combobox>
}

pub fn title_of(path: Str) -> Text { register.site.pages.get(path)?.title else "" }

pub fn matching(choices: [Text], text: Str) -> List<Text> {
  var found = List<Text>()
  for path in choices {
    if found.size == max_options { break }
    if text_search.contains("{path} {title_of(path)}", text.trim()) { found.push(path) }
  }

  found
}
