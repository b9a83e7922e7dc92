// Suggests live pages to stand in for an address that has none.
import unicode
import ./address
import ./site { Site }

const max_suggestions = 3

// Likeness is a percentage. A page in the same section gets a few points more, to settle near ties.
const least_likeness = 45
const neighbor_bonus = 10

pub table Reason | label: Str {
  same_name      | "same name"
  similar_name   | "similar name"
  section        | "its section"
  home           | "the home page"
}

pub data Suggestion { key page: Text, reason: Reason }

// Names are compared by their runs of three letters, which forgives a typo, a plural or a change of
// word order. `pages_with` finds the pages that have a run, by their places in `pages`.
pub type Finder { pages: List<Candidate> = [], pages_with: Map<Text, List<Size>> = Map() }

// A page is a candidate with its title and without, so that a long title can't drown out its name.
type Candidate { path: Text, name: Text, run_count: Size }

// `leaving` has the pages that are about to go, which mustn't be suggested.
pub fn Finder.new(site: Site, leaving: Set<Text> = Set()) -> Finder {
  var finder = Finder {}
  for path, page in site.pages {
    if leaving.has(path) { continue }
    name = name_of(path)
    for wording in ["{name}", "{name} {page.title}"] {
      runs = letter_runs(wording)
      for run in runs {
        finder.pages_with.get_or_insert(run, []).push(finder.pages.size)
      }

      finder.pages.push(Candidate { path, name, run_count: runs.size })
    }
  }

  finder
}

// Returns the best first. The home page is offered only when there's nothing better.
pub fn Finder.suggest(self, site: Site, path: Str) -> List<Suggestion> {
  title = site.pages.get(path)?.title else site.retired.get(path) else ""
  var found = @namesakes(path, title)
  found.truncate(min(found.size, max_suggestions - 1))
  if @nearest_section(site, path) is some(page) and not found.any(it => it.page == page) {
    if page != "/" {
      found.push(Suggestion { page, reason: :section })
    } else if found.is_empty() {
      found.push(Suggestion { page, reason: :home })
    }
  }

  found
}

fn Finder.namesakes(self, path: Str, title: Str) -> List<Suggestion> {
  name = name_of(path)
  runs = letter_runs("{name} {title}")
  var shared = List.filled(@pages.size, 0)
  for run in runs {
    places = @pages_with.get(run) else continue
    for place in places { shared[place] += 1 }
  }

  var scored = List<(Int, Suggestion)>()
  for place, page in @pages {
    if shared[place] == 0 { continue }
    is_same = page.name == name
    likeness = if is_same { 100 } else { 200 * shared[place] / (runs.size + page.run_count) }
    if likeness < least_likeness { continue }
    bonus = if address.parent(page.path) == address.parent(path) { neighbor_bonus } else { 0 }
    reason: Reason = if is_same { :same_name } else { :similar_name }
    scored.push((likeness + bonus, Suggestion { page: page.path, reason }))
  }

  scored.sort_by(((score, it)) => (-score, it.page[..]))
  Set.of(scored.map(((_, it)) => it)).into_list()
}

// A section that has been renamed is followed to its new address.
fn Finder.nearest_section(self, site: Site, path: Str) -> Text? {
  var above = address.parent(path)
  while above is some(section) {
    end = site.forwards.destination(section)
    if @pages.any(page => page.path == end) { return end }
    above = address.parent(section)
  }

  none
}

// The name of "/old/Opening_Hours.html" is "opening hours".
fn name_of(path: Str) -> Text {
  parts = address.segments(path).map(part => "{part.cut_last('.').0}")
  words_of((parts.last_where(part => part != "index") else "").replace("%20", " ")).join(" ")
}

fn words_of(text: Str) -> List<Text> {
  var spaced = ""
  for char in unicode.lower(text).chars {
    spaced.push_char(if char is 'a'..='z' | '0'..='9' or char > '~' { char } else { ' ' })
  }

  spaced.words().list().map(word => "{word}")
}

fn letter_runs(text: Str) -> Set<Text> {
  var runs = Set<Text>()
  for word in words_of(text) {
    var first: Char = ' ', second: Char = ' '
    for third in word.chars {
      runs.add("{first}{second}{third}")
      (first, second) = (second, third)
    }
  }

  runs
}
