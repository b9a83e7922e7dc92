// A field for each address that needs a replacement, with suggestions.
import icons { Icon }
import ../register
import ../rules/suggest { Finder, Suggestion }
import ../views/parts { AddressField, PrintBadge }

// `typed` has a text for each of `paths`, which is blank for no replacement.
pub view Replacements(paths: [Text], edit typed: List<Text>) {
  live leaving = Set.of(paths)
  live staying = register.page_paths.filter(page => not @leaving.has(page))
  live finder = Finder(register.site, @leaving)
  live suggestions = paths.map(path => @finder.suggest(register.site, path))

  fn suggest_for_blanks() {
    for i, found in @suggestions {
      if @typed[i].is_blank() and found.first() is some(best) { @typed[i] = best.page }
    }
  }

  if paths.size > 1 {
    <div class="row">
      <button type="button" class="small" on.click={suggest_for_blanks()}>
        <Icon name={icons.sparkles}/>"Fill blanks with suggestions"
      </button>
      <button
        type="button"
        class="small"
        disabled={@typed[0].is_blank()}
        on.click={@typed = List.filled(paths.size, @typed[0])}
      >
        "Use the first for all"
      </button>
    </div>
  }
  <ul class="replacements">
    for i, path in paths key path {
      // allow(old-index): The rows are fixed for as long as the dialog is open.
      <Replacement
        path={path}
        text={edit @typed[i]}
        choices={@staying}
        suggestions={@suggestions[i]}
      />
    }
  </ul>
}

view Replacement(path: Str, edit text: Text, choices: [Text], suggestions: [Suggestion]) {
  live inbound = register.survey.inbound_to(path)

  <li class="pair">
    <div class="stack">
      <b class="address">{path}</b>
      <small class="muted">{@inbound.summary()}</small>
      if not @inbound.printed.is_empty() {
        <div><PrintBadge text={@inbound.printed.join(", ")}/></div>
      }
    </div>
    <div class="stack">
      <AddressField
        aria-label="Replacement for {path}"
        placeholder={
          if @inbound.printed.is_empty() { "No replacement" } else { "Needs a replacement" }
        }
        text={@text}
        choices={choices}
        on.input={@text = value}
        on.pick={@text = value}
      />
      <div class="row suggestions">
        for suggestion in suggestions {
          <button
            type="button"
            class="small"
            aria-label="Replace {path} with {suggestion.page}"
            on.click={@text = suggestion.page}
          >
            <parts.SuggestionLabel suggestion={suggestion}/>
          </button>
        }
      </div>
    </div>
  </li>
}
