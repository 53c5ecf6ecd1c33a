// Finds the color values that are left as they were, for a person to look at.
import ./bbcode { Piece, line_numbers, split_address }
import ./meaning { Element }

pub data Unread { line: Int, value: List<u8> }

// These are the values that aren't colors, and those of the tags inside a bare address, which some
// forums draw and others take for part of the address.
pub fn find_unread(pieces: [Piece]) -> List<Unread> {
  lines = line_numbers(pieces)
  var unread = List<Unread>()
  for at, piece in pieces {
    if piece.kind is :unreadable(_) { unread.push(Unread { line: lines[at], value: piece.bytes }) }
    if piece.kind == :address and piece.bytes.has('[') {
      unread += find_in_address(piece.bytes, lines[at])
    }
  }

  unread
}

fn find_in_address(address: [u8], first_line: Int) -> List<Unread> {
  pieces = split_address(address)
  lines = line_numbers(pieces)
  find_closed_values(pieces).map(at => {
    Unread { line: first_line + lines[at] - 1, value: pieces[at].bytes }
  })
}

// The position of the value in each color or highlight tag that's closed, in order.
fn find_closed_values(pieces: [Piece]) -> List<Size> {
  var stacks = List.filled(Element.all.size, Deque<Size>()), closed = List<Size>()
  for at, piece in pieces {
    match piece.kind {
      :color(_) => stacks[Int(Element.color)].push_back(at)
      :highlight(_) => stacks[Int(Element.highlight)].push_back(at)
      :unreadable(element) => stacks[Int(element)].push_back(at)

      // A key takes a closing tag only if no other tag is waiting for one.
      :key(element) => stacks[Int(element)].push_front(at)
      :close(element) => if stacks[Int(element)].pop_back() is some(value) { closed.push(value) }
      else => {}
    }
  }

  closed.sorted()
}
