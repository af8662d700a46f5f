// Checks an interpretation against mutually linked lists. Two nodes are mutually linked if one
// field of the first points at the second, and another field of the second points back.
import bitset { BitSet }
import ./clues { Clues }
import ./pointers { Word }

// Both links have to be among a node's first few words.
pub const max_link_words = 8

const min_nodes = 4

pub data Lists {
  links: BitSet,  // the offset of each word that's a link
  nodes: Size,    // how many nodes they join
}

// `from`'s field at `forward` points at `to`, and `to`'s field at `backward` points at `from`.
data Pair { from: Size, to: Size, forward: Size, backward: Size }

// `words` are all that point inside the image, in order. A node needn't be a known target.
pub fn find(words: [Word], clues: Clues) -> Lists {
  var links = BitSet(), nodes = BitSet()
  pairs = mutual_pairs(words, clues.layout.bytes)
  for _, alike in pairs.group_by(pair => (pair.forward, pair.backward)) {
    starts = BitSet.of(alike.flat_map(pair => [pair.from, pair.to]))
    for chain in chains(alike.filter(pair => has_room(pair, starts))) {
      for pair in chain {
        links.add(pair.from + pair.forward)
        links.add(pair.to + pair.backward)
        nodes.add(pair.from)
        nodes.add(pair.to)
      }
    }
  }

  Lists { links, nodes: nodes.count() }
}

// Finds each pair once, by calling the earlier of its two fields the forward one.
fn mutual_pairs(words: [Word], word_bytes: Size) -> List<Pair> {
  span = max_link_words * word_bytes

  // For each stretch of the image, the first word that's stored in it or later.
  var first_words = List<Size>()
  for i, word in words {
    first_words.grow_to(max(first_words.size, word.at / span + 1), i)
  }

  var pairs = List<Pair>()
  for link in words {
    nearest = first_words.get(link.target / span) else continue
    for back in words[nearest..] {
      backward = back.at - link.target
      if backward >= span { break }
      forward = link.at - back.target
      if 0 <= forward and forward + word_bytes <= backward and back.target != link.target {
        pairs.push(Pair { from: back.target, to: link.target, forward, backward })
      }
    }
  }

  pairs
}

// Whether no other node starts between a node's start and its links. Under a base that's too high
// by a whole node, the links still pair up, but each seems to belong to the node before its own.
fn has_room(pair: Pair, starts: BitSet) -> Bool {
  [pair.from, pair.to].all(node => starts.count_in(node + 1, node + pair.backward + 1) == 0)
}

// Joins pairs end to end, into lists and rings, and keeps those that are long enough.
fn chains(pairs: [Pair]) -> List<List<Pair>> {
  var unused = Map.of(pairs, pair => (pair.from, pair))
  followers = Set.of(pairs.map(pair => pair.to))
  heads = pairs.filter(pair => not followers.has(pair.from))

  // Whatever isn't reached from a head is in a ring.
  var found = List<List<Pair>>()
  for first in heads + pairs {
    var chain = List<Pair>(), node = first.from
    while unused.swap_remove(node) is some(pair) {
      chain.push(pair)
      node = pair.to
    }

    nodes = if node == first.from { chain.size } else { chain.size + 1 }
    if nodes >= min_nodes { found.push(chain) }
  }

  found
}
