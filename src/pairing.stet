// Gives each closing tag to an open tag of its name, to find the words in brackets that get none.

// A closing tag goes to the latest open tag among those whose turn is soonest.
pub type Turn = first | usual | last

// For each turn, the tags that are open. One that may be words is known by where it begins.
type Waiting = List<List<Size?>>

pub type Pairing { by_name: Map<Text, Waiting> }

pub fn Pairing.new() -> Pairing { Pairing { by_name: Map() } }

pub fn Pairing.open(edit self, name: Str, turn: Turn, words_at: Size?) {
  edit waiting = @by_name.get_or_insert_by(name, () => List.filled(Turn.all.size, List<Size?>()))
  waiting[Int(turn)].push(words_at)
}

pub fn Pairing.close(edit self, name: Str) {
  edit waiting = @by_name.get(name) else return
  if waiting.find_where(tags => not tags.is_empty()) is some(turn) { _ = waiting[turn].pop() }
}

// Where each tag begins that may be words, and is still open.
pub fn Pairing.unclosed_words(self) -> Set<Size> {
  var starts = Set<Size>()
  for _, waiting in @by_name {
    for tags in waiting { starts.extend(tags.filter_map(words_at => words_at)) }
  }

  starts
}
