// Finds the addresses beneath a folder such as "/old/", without trying all the others.
import ./section_forwards { lies_beneath }

// Each folder's addresses are in the order that they were added.
pub type Folders { lists: Map<Text, List<Text>> = Map() }

// The address is listed in every folder above it.
pub spec fn Folders.has(self, address: Text) -> Bool {
  opaque

  every folder: Text {
    if is_above(folder, address) { @lists_in(folder, address) }
  }
}

spec fn Folders.lists_in(self, folder: Text, address: Text) -> Bool {
  @lists.get(folder) is some(listed) and listed.has(address)
}

spec fn is_above(folder: Text, address: Text) -> Bool {
  lies_beneath(address, folder) and folder.size < address.size
}

pub fn Folders.new() -> Folders { Folders {} }

pub fn Folders.add(edit self, address: Text) {
  claim @has(address) and every other: Text {
    if (old self).has(other) { @has(other) }
  }

  folders = folders_above(address)
  for i, folder in folders {
    invariant every it in folders[..i] { @lists_in(it, address) }
    invariant every it: Text, other: Text {
      if (old self).lists_in(it, other) { @lists_in(it, other) }
    }

    @lists.get_or_insert(folder, []).push(address)
  }
}

pub fn Folders.remove(edit self, address: Text) {
  claim every other: Text {
    if (old self).has(other) and other != address { @has(other) }
  }

  for folder in folders_above(address) {
    invariant every it: Text, other: Text {
      if (old self).lists_in(it, other) and other != address { @lists_in(it, other) }
    }

    if edit @lists.get(folder) is some(listed) { listed.retain(it => it != address) }
  }
}

pub fn Folders.beneath(self, folder: Text) -> [Text] {
  claim every address: Text {
    if @has(address) and folder.bytes.is_prefix_of(address.bytes) and address != folder {
      result.has(address)
    }
  }

  if not folder.ends_with("/") { panic("a folder is kept with its final slash") }
  listed = @lists.get(folder) else return []
  listed
}

fn folders_above(address: Text) -> List<Text> {
  claim every folder: Text {
    if is_above(folder, address) { result.has(folder) }
  }

  var folders = List<Text>()
  for size in 1..address.size {
    if address[size - 1] == '/' { folders.push(address[..size]) }
  }

  folders
}
