// Each processor's instructions as they were written, so that they can be shown to the programmer.
import system
import ./code { Address }
import ./grid { Id }

// A caption, such as "3.2 add 0x10", has the line, the place in that line, and the words.
// The programs may be anybody's, so it holds nothing that a terminal would act on.
pub type Caption = Text where not it.chars.any(char => char.is_unsafe_to_print())

pub fn new_caption(line: Int, place: Int, words: [Str]) -> Frozen<Caption> {
  // allow(slow-guard): a caption is checked once, however often it's printed.
  Frozen<Caption>.of("{line}.{place} {system.unquoted_line(words.join(" "))}")
}

// Processors with the same heading share their captions.
pub data Entry { id: Id, address: Address, caption: Frozen<Caption> }

pub type Listing {
  pub readonly entries: List<Entry>,             // in grid order, and then program order
  indexes: [[Size; code.capacity]; grid.count],  // by processor and address
}

pub fn Listing.new(take entries: List<Entry>) -> Listing {
  entries.sort_by(entry => (entry.id, entry.address))
  var indexes = [[Size(0); code.capacity]; grid.count]
  for index, entry in entries { indexes[entry.id][entry.address] = index }
  Listing { entries, indexes }
}

// The answer means nothing unless one of that processor's instructions begins at the address.
pub fn Listing.index_of(self, id: Id, address: Address) -> Size { @indexes[id][address] }

pub fn Listing.caption(self, id: Id, address: Address) -> Str {
  @entries[@index_of(id, address)].caption.value
}
