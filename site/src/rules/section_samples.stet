// A section forward covers endlessly many addresses, but sends them only so many ways. The rule on
// short links is checked by following a sample of each way.
import ./address { link_name, with_final_slash }
import ./forwards { Forwards }
import ./section_forwards { Target, pattern }

// Returns each address beneath the section that the target would bring to a forward of its own, a
// retired address or one of these short links. Patterns such as "/old/*" stand for all the others.
pub fn samples(
  forwards: Forwards,
  short_links: Map<Text, List<Text>>,
  section: Str,
  target: Target,
) -> List<Text> {
  var found: List<Text> = [pattern(section)]
  if not target.keeps_rest { return found }
  if link_name(target.address) is some(name) {
    start = with_final_slash(name)
    for link, _ in short_links { trace_back(edit found, section, start, link) }
    return found
  }

  for from, _ in forwards.targets { trace_back(edit found, section, target.address, from) }
  for path in forwards.gone { trace_back(edit found, section, target.address, path) }
  for next, onward in forwards.sections {
    if not target.could_lie_beneath(next) { continue }
    for sample in samples(forwards, short_links, next, onward) {
      trace_back(edit found, section, target.address, sample)
    }
  }

  found
}

pub fn all_samples(forwards: Forwards, short_links: Map<Text, List<Text>>) -> List<Text> {
  var found = List<Text>()
  for section, target in forwards.sections {
    found.append(samples(forwards, short_links, section, target))
  }

  found
}

// Adds the address beneath the section that becomes `landing` when it's put after `start`.
fn trace_back(edit found: List<Text>, section: Str, start: Str, landing: Str) {
  if landing.strip_prefix(start) is some(rest) and not rest.is_empty() {
    found.push("{section}{rest}")
  }
}
