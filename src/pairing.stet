// Tells tags from words in brackets, by giving each closing tag to an open tag of its name.
import ./tag { Tag }

// A closing tag goes to the latest open tag among those whose turn is soonest.
pub type Turn =
  | with_equals  // such as [color=red]
  | usual        // such as [color] or [Color Black]
  | key          // such as the [color] in an address's ?f[color]=red

pub fn turn_of(tag: Tag, post: [u8], is_in_address: Bool = false) -> Turn {
  if tag.has_equals(post) { return :with_equals }
  if is_in_address and tag.is_bare and tag.is_like_key(post) { :key } else { :usual }
}

// Whether this tag is words unless it has a closing tag of its own, as [Color Black],
// [Background] and [Left Alt] are.
fn may_be_words(tag: Tag, post: [u8]) -> Bool {
  not tag.is_closing
    and not tag.has_equals(post)
    and (tag.has_value(post) or tag.meaning is :element(:color | :highlight))
}

// Whether an open tag with this turn would take the next closing tag from a later one of its name,
// and leave that as words. So [url t=1] does with [url here].
pub fn Turn.makes_words_of(self, later: Tag, post: [u8]) -> Bool {
  may_be_words(later, post) and Int(self) < Int(turn_of(later, post))
}

// For each turn, the tags that are open. One that may be words is known by where it begins.
type Waiting = List<List<Size?>>

pub type Pairing { post: [u8], is_in_address: Bool, by_name: Map<Text, Waiting> }

pub fn Pairing.new(post: [u8], is_in_address: Bool = false) -> Pairing {
  Pairing { post, is_in_address, by_name: Map() }
}

// Takes the post's next tag, whether it opens or closes.
pub fn Pairing.add(edit self, tag: Tag) {
  if tag.is_closing { @close(tag) } else { @open(tag) }
}

fn Pairing.open(edit self, tag: Tag) {
  // An earlier [code=c] gets no turn before a later [code c], since it may only be shown in code.
  turn: Turn = if tag.meaning.is_verbatim() { :usual } else { turn_of(tag, @post, @is_in_address) }
  words_at: Size? = if may_be_words(tag, @post) { tag.start } else { none }
  edit waiting =
    @by_name.get_or_insert_by(tag.name, () => List.filled(Turn.all.size, List<Size?>()))
  waiting[Int(turn)].push(words_at)
}

fn Pairing.close(edit self, tag: Tag) {
  edit waiting = @by_name.get(tag.name) else return
  if waiting.find_where(tags => not tags.is_empty()) is some(turn) { _ = waiting[turn].pop() }
}

// Where each tag begins that may be words, and is still open.
pub fn Pairing.unclosed_words(self) -> Set<Size> {
  var starts = Set<Size>()
  for _, waiting in @by_name {
    for tags in waiting { starts.extend(tags.filter_map(words_at => words_at)) }
  }

  starts
}
