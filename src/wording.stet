// One way that a passage has been worded. A passage may be as long as the text, and each correction
// in it makes another wording, so a long one is stored as a change to an earlier one.
import server/store

// Wordings that have fewer bytes than this in common are stored whole.
const min_shared_bytes = 1_000

// How many bytes at each end are those of the passage's wording at index `base`.
pub data Shared { base: Size, front: Size, back: Size }

// With nothing `shared`, `middle` is all of it.
pub data Wording { middle: Text, shared: Shared? = none }

pub Wording is store.Row {
  version = 2
  fn upgrade(take old: Text) -> Wording { Wording { middle: old } }
}

fn Wording.applied_to(self, base: Str) -> Text {
  Shared { front, back, .. } = @shared else return @middle
  "{base[..front]}{@middle}{base[base.size - back..]}"
}

// `all` is the passage's wordings, which are only ever added to.
pub fn Wording.text(self, all: [Wording]) -> Text {
  var bases = List<Size>(), next = @shared
  while next is some(shared) {
    bases.push(shared.base)
    next = all[shared.base].shared
  }

  var text = ""
  for index in reverse bases { text = all[index].applied_to(text) }
  @applied_to(text)
}

fn Wording.is_long(self) -> Bool { @shared is not none or @middle.size >= min_shared_bytes }

pub fn Wording.new(text: Str, all: [Wording]) -> Wording {
  if text.size < min_shared_bytes { return Wording { middle: text } }

  base = all.find_last_where(it => it.is_long()) else return Wording { middle: text }
  whole = all[base].text(all)
  front = common_front(text, whole)
  back = common_back(text[front..], whole[front..])
  if front + back < min_shared_bytes { return Wording { middle: text } }

  Wording { middle: text[front..text.size - back], shared: Shared { base, front, back } }
}

// These count the bytes of the whole characters that are the same.
fn common_front(a: Str, b: Str) -> Size {
  var size = 0
  while size < min(a.size, b.size) and a[size] == b[size] { size += 1 }
  a.first_bytes(size).size
}

fn common_back(a: Str, b: Str) -> Size {
  var size = 0
  while size < min(a.size, b.size) and a[a.size - 1 - size] == b[b.size - 1 - size] { size += 1 }
  a.last_bytes(size).size
}
