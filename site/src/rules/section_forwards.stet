// A section forward sends on every address beneath a section. The section is kept with its final
// slash, as "/old/", so those are just the addresses that start with it.
import json { Json }
import unicode
import ./address {
  has_ending, has_wildcard, in_ascii, parse, to_ascii, with_final_slash, without_ending,
}
import ./walks

// If it keeps the rest of each address, `address` is what goes in front of that, such as "/new/".
pub data Target { address: Text, keeps_rest: Bool }
pub data SectionForward { section: Text, target: Target }

pub Target is Json

// For proofs, an address of any length. `every start: Text` only covers what a program can hold,
// and a section forward can make an address longer than that.
pub type Address = ProofOnly<Text>

// Reads "/old/*" as "/old/". Returns none for an address, for "/*" and for any other pattern.
pub fn read_section(typed: Str, domain: Str) -> Text? {
  stem = try unicode.trim(typed).strip_suffix("/*")
  if has_wildcard(stem) or has_ending(stem) { return none }
  path = try parse("{stem}/", domain)
  if path.starts_with("/") and path != "/" { "{path}/" } else { none }
}

// Reads "/new/*", "/new/:splat" or one address. Returns none for any other pattern, even on another
// website, where the editor's server may well put the rest of the address into it.
pub fn Target.read(typed: Str, domain: Str) -> Target? {
  if has_star_in_query(typed) { return none }
  path = without_ending(unicode.trim(typed))
  stem = path.strip_suffix("/*") else path.strip_suffix("/:splat")
  if has_wildcard(stem else path) { return none }
  found = try parse(if stem is some(start) { "{start}/" } else { typed }, domain)
  if not found.starts_with("/") and has_ending(typed) {
    if stem is not none or typed.contains(":splat") { return none }
  }

  if stem is none { return Target { address: found, keeps_rest: false } }
  Target { address: with_final_slash(found), keeps_rest: true }
}

pub fn has_star_in_query(typed: Str) -> Bool { typed.cut('?').1 is some(query) and query.has('*') }

pub const star_refusal =
  "The rest of an address can't go after a ?, so the target can't have a * there."

// Sends everything beneath one address to the same place beneath another.
pub fn SectionForward.between(from: Str, to: Str) -> SectionForward {
  target = Target { address: with_final_slash(to), keeps_rest: true }
  SectionForward { section: with_final_slash(from), target }
}

pub fn is_well_spelled(section: Str, target: Target, domain: Str) -> Bool {
  read_section(pattern(section), domain) == section
    and if target.keeps_rest {
      Target.read(target.written(), domain) == target
    } else {
      parse(target.address, domain) == target.address
    }
}

pub spec fn lies_beneath(address: Str, section: Str) -> Bool {
  section.bytes.last() == '/' and section.bytes.is_prefix_of(address.bytes)
}

// The target sends some visitor to this address, or would if there were one to send.
pub spec fn Target.gives(self, address: Str) -> Bool {
  if @keeps_rest { @address.bytes.is_prefix_of(address.bytes) } else { address == @address }
}

// Where the target sends an address that has this after its section.
pub spec fn Target.place(self, rest: Text) -> Text {
  claim @gives(result)

  if not @keeps_rest { return @address }
  if @address.bytes.first() == '/' { @address + rest } else { @address + in_ascii(rest) }
}

pub spec fn rest_of(address: Text, section: Text) -> Text {
  require lies_beneath(address, section)
  claim address == section + result

  address[section.size..]
}

pub spec fn is_deepest(sections: Map<Text, Target>, address: Str, section: Str) -> Bool {
  sections.has(section) and lies_beneath(address, section) and every other, _ in sections {
    if lies_beneath(address, other) { other.size <= section.size }
  }
}

pub spec fn Target.leads_beneath(self, section: Str) -> Bool {
  lies_beneath(@address, section) or @gives(section)
}

pub fn is_beneath(address: Str, section: Str) -> Bool {
  claim result == lies_beneath(address, section)

  address.starts_with(section) and section.ends_with("/")
}

// Returns the deepest of these sections that the address is beneath.
pub fn deepest(sections: Map<Text, Target>, address: Str) -> Str? {
  claim terminates
  claim if result is some(section) { sections.has(section) and lies_beneath(address, section) }
  claim every other, _ in sections {
    if lies_beneath(address, other) { result is some(section) and other.size <= section.size }
  }

  if sections.is_empty() { return none }
  for i in reverse 0..address.size {
    if address[i] == '/' and sections.has(address[..i + 1]) { return address[..i + 1] }
  }

  none
}

// Where the section forward that covers this address would send it.
pub fn sent_on(sections: Map<Text, Target>, address: Str) -> Text? {
  claim result == walks.section_hop(sections, address)

  section = try deepest(sections, address)
  sections[section].send(section, address)
}

// Where this target sends an address, if that's beneath the section.
pub fn Target.send(self, section: Str, address: Str) -> Text? {
  claim result
    == if lies_beneath(address, section) { some(@place(rest_of(address, section))) } else { none }

  if not is_beneath(address, section) { return none }
  @with_rest(address[section.size..])
}

// On another website, the rest of an address is spelled in ASCII, as any other address there is.
pub fn Target.with_rest(self, rest: Str) -> Text {
  claim result == @place(rest)

  if not @keeps_rest { return @address }
  if @address.starts_with("/") { @address + rest } else { @address + to_ascii(rest) }
}

// The target of just those addresses whose rest starts with `folder`, such as "2019/".
pub fn Target.narrowed(self, folder: Str) -> Target {
  require not @address.is_empty()
  claim every rest: Address { result.place(rest) == @place(folder + rest) } by {
    address.joins_in_ascii(folder.bytes, rest.bytes)
  }

  Target { ..self, address: @with_rest(folder) }
}

pub fn Target.could_be(self, address: Str) -> Bool {
  claim result == @gives(address)

  if @keeps_rest { address.starts_with(@address) } else { address == @address }
}

pub fn Target.could_lie_beneath(self, section: Str) -> Bool {
  claim result == @leads_beneath(section)

  is_beneath(@address, section) or @could_be(section)
}

// In this order each one can be added after the others, and a server meets the winner first.
pub fn deepest_first(sections: Map<Text, Target>) -> List<SectionForward> {
  claim every it in result { sections.get(it.section) == it.target }
  claim every section, target in sections { result.has(SectionForward { section, target }) }

  sections
    .map((section, target) => SectionForward { section, target })
    .sorted_by(it => (-it.section.bytes.count(c => c == '/'), pattern(it.section)))
}

// A section forward goes by a pattern such as "/old/*", which is no address's spelling.
pub fn pattern(section: Str) -> Text { "{section}*" }

pub fn is_section_pattern(text: Str) -> Bool { text.starts_with("/") and text.ends_with("*") }

pub fn Target.written(self) -> Text {
  if @keeps_rest { pattern(@address) } else { @address }
}
