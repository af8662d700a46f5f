// Checks an interpretation against mutually linked lists. Two nodes are mutually linked if one
// field of the first points at the second, and another field of the second points back.
import bitset { BitSet }
import ./clues { Clues }
import ./pointers { Word, are_words_in_order }

// Both links have to be among a node's first few words.
pub const max_link_words = 8

const min_nodes = 4

pub data Lists {
  links: BitSet,  // the offset of each word that's a link
  nodes: Size,    // how many nodes they join
}

// `from`'s field at `forward` points at `to`, and `to`'s field at `backward` points at `from`.
data Pair { from: Size, to: Size, forward: Size, backward: Size }

// Whether both of a pair's links are among `words`, and within the first 8 words of their nodes.
spec fn is_mutual(words: [Word], word_bytes: Int, pair: Pair) -> Bool {
  pair.from != pair.to
    and pair.forward + word_bytes <= pair.backward < 8 * word_bytes
    and (any word in words {
      word.at == pair.from + pair.forward and word.target == pair.to
    })
    and (any word in words {
      word.at == pair.to + pair.backward and word.target == pair.from
    })
}

// Whether these pairs lead from one node to the next, through four or more.
spec fn is_chain(pairs: [Pair]) -> Bool {
  is_path(pairs) and (pairs.size >= 4 or (pairs.size == 3 and pairs[2].to != pairs[0].from))
}

spec fn is_path(pairs: [Pair]) -> Bool {
  (every i in 1..pairs.size { pairs[i - 1].to == pairs[i].from }) and every j in 0..pairs.size {
    every i in 0..j { pairs[i].from != pairs[j].from }
  }
}

spec fn is_list(words: [Word], word_bytes: Int, pairs: [Pair]) -> Bool {
  is_chain(pairs) and every pair in pairs {
    is_mutual(words, word_bytes, pair)
      and pair.forward == pairs[0].forward
      and pair.backward == pairs[0].backward
  }
}

pub spec fn is_link(words: [Word], word_bytes: Int, at: Int) -> Bool {
  opaque
  any pairs: List<Pair> {
    is_list(words, word_bytes, pairs) and any pair in pairs {
      at == pair.from + pair.forward or at == pair.to + pair.backward
    }
  }
}

// A link leads to a node that has a link of its own.
pub proof fn link_is_answered(words: [Word], word_bytes: Size, link: Word) {
  require are_words_in_order(words), words.has(link), is_link(words, word_bytes, link.at)
  claim any back in words { link.target <= back.at < link.target + 8 * word_bytes }
}

// `words` are all that point inside the image, in order. A node needn't be a known target.
pub fn find(words: [Word], clues: Clues) -> Lists {
  claim every at: Size {
    if result.links.has(at) { is_link(words, clues.layout.bytes, at) }
  }

  var links = BitSet(), nodes = BitSet()
  pairs = mutual_pairs(words, clues.layout.bytes)
  for _fields, alike in pairs.group_by(pair => (pair.forward, pair.backward)) {
    prove every pair in alike {
      is_mutual(words, clues.layout.bytes, pair) and (pair.forward, pair.backward) == _fields
    }

    starts = BitSet.of(alike.flat_map(pair => [pair.from, pair.to]))
    for chain in chains(alike.filter(pair => has_room(pair, starts))) {
      prove every pair in chain { alike.has(pair) }
      prove is_list(words, clues.layout.bytes, chain)
      for pair in chain {
        links.add(pair.from + pair.forward)
        links.add(pair.to + pair.backward)
        nodes.add(pair.from)
        nodes.add(pair.to)
      }
    }
  }

  Lists { links, nodes: nodes.count() }
}

// Finds each pair once, by calling the earlier of its two fields the forward one.
fn mutual_pairs(words: [Word], word_bytes: Size) -> List<Pair> {
  claim every pair in result { is_mutual(words, word_bytes, pair) }

  span = max_link_words * word_bytes

  // For each stretch of the image, the first word that's stored in it or later.
  var first_words = List<Size>()
  for i, word in words {
    first_words.grow_to(max(first_words.size, word.at / span + 1), i)
  }

  var pairs = List<Pair>()
  for link in words {
    nearest = first_words.get(link.target / span) else continue
    for back in words[nearest..] {
      backward = back.at - link.target
      if backward >= span { break }
      forward = link.at - back.target
      if 0 <= forward and forward + word_bytes <= backward and back.target != link.target {
        pairs.push(Pair { from: back.target, to: link.target, forward, backward })
      }
    }
  }

  pairs
}

// Whether no other node starts between a node's start and its links. Under a base that's too high
// by a whole node, the links still pair up, but each seems to belong to the node before its own.
fn has_room(pair: Pair, starts: BitSet) -> Bool {
  [pair.from, pair.to].all(node => starts.count_in(node + 1, node + pair.backward + 1) == 0)
}

// Joins pairs end to end, into lists and rings, and keeps those that are long enough.
fn chains(pairs: [Pair]) -> List<List<Pair>> {
  claim every chain in result {
    is_chain(chain) and every pair in chain { pairs.has(pair) }
  }

  var unused = Map.of(pairs, pair => (pair.from, pair))
  followers = Set.of(pairs.map(pair => pair.to))
  heads = pairs.filter(pair => not followers.has(pair.from))

  // Whatever isn't reached from a head is in a ring.
  var found = List<List<Pair>>()
  for first in heads + pairs {
    invariant every from, pair in unused { pair.from == from and pairs.has(pair) }

    var chain = List<Pair>(), node = first.from
    while unused.swap_remove(node) is some(pair) {
      invariant every from, other in unused { other.from == from and pairs.has(other) }
      invariant every used in chain { pairs.has(used) and not unused.has(used.from) }
      invariant is_path(chain)
      invariant if chain.is_empty() {
        node == first.from
      } else {
        chain[0].from == first.from and node == chain[chain.size - 1].to
      }

      chain.push(pair)
      node = pair.to
    }

    nodes = if node == first.from { chain.size } else { chain.size + 1 }
    if nodes >= min_nodes { found.push(chain) }
  }

  found
}
