// A set of indexes below a fixed limit, which is quick to list however large the limit is.
//
// A Set would be simpler, but a tuner that held one could no longer be the key of a Map. A flat bit
// set would take time in proportion to the limit to list.

import masks

// This is a tree of 64-bit words, stored as a heap is. Number the bits of all the words in a row,
// and word 0 is the root. Each other word is marked by the bit that has its number, which is set
// unless the word is 0. The bits after those are the indexes.
internal type IndexSet { internal readonly limit: Size, words: List<u64> }
  claim @words.size == @limit / 63 + 1
  claim every word in 1..@words.size { is_set(@words, word) == (@words[word] != 0) }
  claim not is_set(@words, 0)
  claim every bit in @words.size + @limit..@words.size * 64 { not is_set(@words, bit) }

IndexSet is Equal

internal fn IndexSet.new(limit: Size) -> IndexSet {
  claim result.limit == limit and every index in 0..limit { not result.has(index) }

  IndexSet { limit, words: List.filled(limit / 63 + 1, u64(0)) }
}

// Adds an index or removes it.
internal fn IndexSet.set(edit self, index: Size, is_member: Bool) {
  proved require index < @limit

  claim @limit == old @limit and @has(index) == is_member
  claim every other in 0..@limit { other == index or @has(other) == (old self).has(other) }

  var bit = @words.size + index, is_marked = is_member
  while bit > 0 {
    word = bit / 64
    @words[word] = with_bit(@words[word], bit % 64, is_marked)
    (bit, is_marked) = (word, @words[word] != 0)
  }
}

fn with_bit(word: u64, bit: masks.Lane64, is_marked: Bool) -> u64 {
  claim every k in 0..64 {
    has_bit(result, k) == if k == bit { is_marked } else { has_bit(word, k) }
  }

  mask = u64(1) << bit
  if is_marked { word | mask } else { word & ~mask }
}

// Returns the members in increasing order.
internal fn IndexSet.list(self) -> List<Int> {
  claim every i in 1..result.size { result[i - 1] < result[i] }
  claim every index in result { 0 <= index < @limit and @has(index) }
  claim every index in 0..@limit { not @has(index) or result.has(index) }

  // Going breadth first finds the bits in increasing order, so the indexes come last.
  var found: List<Int> = [0], visited = 0
  while visited < found.size and found[visited] < @words.size {
    word = found[visited]
    var bits = @words[word]
    while bits != 0 {
      found.push(word * 64 + masks.first_set_bit(bits))
      bits = masks.clear_first_set_bit(bits)
    }

    visited += 1
  }

  found[visited..].map(bit => bit - @words.size)
}

// The claims are written in terms of these definitions, which are never compiled.

internal spec fn IndexSet.has(self, index: Int) -> Bool { is_set(@words, @words.size + index) }

spec fn is_set(words: [u64], bit: Int) -> Bool {
  0 <= bit < words.size * 64 and has_bit(words[bit / 64], bit % 64)
}
