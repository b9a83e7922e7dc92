// Each reason for which the rules refuse a change, and how it's put to the editor.
import ./section_forwards { pattern }

pub type Refusal =
  | outside_site(Text)
  | not_a_page(Text)
  | already_a_page(Text)
  | already_forwards(from: Text, to: Text)
  | hides_page(Text)
  | makes_loop(from: Text, to: Text)
  | leads_nowhere(Text)
  | ends_at_short_link(name: Text, target: Text)
  | strands_printed(address: Text, link: Text)
  | whole_site
  | beneath_section(address: Text, section: Text, to: Text)
  | leads_into_itself(section: Text, through: Text)
  | section_loops(section: Text, through: Text)
  | changes_end(Text)

pub fn Refusal.message(self) -> Text {
  match self {
    :outside_site(address) => "{address} is on another website."
    :not_a_page(address) => "{address} isn't a live page."
    :already_a_page(address) => "There's already a page at {address}."
    :already_forwards(from, to) => "{from} already forwards to {to}."
    :hides_page(address) => "A forward would hide the live page at {address}."
    :makes_loop(from, to) => "Forwarding {from} to {to} would make a loop."
    :leads_nowhere(address) => "{address} doesn't lead to a live page."
    :ends_at_short_link(name, target) =>
      "{name} is your short link to {target}, so a forward that ends there could loop."
    :strands_printed(address, link) =>
      "The printed link {link} relies on {address}, so that needs a replacement."
    :whole_site => "There can't be a forward from /*, which is the whole site."
    :beneath_section(address, section, to) =>
      "{address} is beneath {pattern(section)}, which already forwards to {to}."
    :leads_into_itself(section, through) if through == section =>
      "{pattern(section)} would lead into itself, which could loop."
    :leads_into_itself(section, through) =>
      "{pattern(section)} would lead into itself through {pattern(through)}, which could loop."
    :section_loops(section, through) =>
      "The section forward {pattern(section)} would make a loop through {through}."
    :changes_end(address) => "That would change where {address} ends."
  }
}
