// A set of indexes below a limit, which is quick to list however large the limit is.
//
// A Set would be simpler, but a tuner that held one could no longer be the key of a Map. A flat bit
// set would take time in proportion to the limit to list.

import masks

// This is a tree of 64-bit words, stored as a heap is. Number the bits of all the words in a row,
// and word 0 is the root. Each other word is marked by the bit that has its number, which is set
// unless the word is 0. The bits after those are the indexes.
internal type IndexSet { internal readonly limit: Size, words: List<u64> }
  claim @words.size == word_count(@limit)
  claim marks_words(@words) and not is_set(@words, 0)
  claim every bit in @words.size + @limit..@words.size * 64 { not is_set(@words, bit) }

IndexSet is Equal

internal fn IndexSet.new(limit: Size) -> IndexSet {
  claim result.limit == limit and every index in 0..limit { not result.has(index) }

  IndexSet { limit, words: List.filled(word_count(limit), u64(0)) }
}

// This is a power of two, so that a set that keeps growing is seldom rebuilt. It goes by the limit
// alone, so that a set that has grown equals one that started at its size.
fn word_count(limit: Size) -> Int {
  claim result > limit / 63

  1 << (limit / 63).bit_width()
}

// Raises the limit by one. The new index isn't a member.
internal fn IndexSet.grow(edit self) {
  claim @limit == old @limit + 1 and not @has(old @limit)
  claim every index in 0..old @limit { @has(index) == (old self).has(index) }

  if word_count(@limit + 1) == @words.size {
    @limit += 1
    return
  }

  var larger = IndexSet.new(@limit + 1)
  for index in @list() { larger.set(index, true) }
  self = larger
}

// Adds an index or removes it.
internal fn IndexSet.set(edit self, index: Size, is_member: Bool) {
  proved require index < @limit

  claim @limit == old @limit and @has(index) == is_member
  claim every other in 0..@limit { other == index or @has(other) == (old self).has(other) }

  var bit = @words.size + index, is_marked = is_member
  while bit > 0 {
    invariant @limit == old @limit and @words.size == old @words.size and not is_set(@words, 0)
    invariant if 0 <= bit < @words.size {
      is_marked == (@words[bit] != 0) and is_set(@words, @words.size + index) == is_member
    } else {
      bit == @words.size + index and is_marked == is_member
    }

    // On the way up to the root, only the mark that's about to be written can be wrong.
    invariant every word in 1..@words.size {
      word == bit or is_set(@words, word) == (@words[word] != 0)
    }

    set_bit(edit @words, bit, is_marked)
    bit /= 64
    is_marked = @words[bit] != 0
  }
}

fn set_bit(edit words: [u64], bit: Int, is_marked: Bool) {
  proved require 0 <= bit < words.size * 64

  claim every word in 0..words.size { word == bit / 64 or words[word] == old words[word] }
  claim every other in 0..words.size * 64 {
    is_set(words, other) == if other == bit { is_marked } else { is_set(old words, other) }
  }

  words[bit / 64] = with_bit(words[bit / 64], bit % 64, is_marked)
}

fn with_bit(word: u64, bit: masks.Lane64, is_marked: Bool) -> u64 {
  claim every k in 0..64 {
    has_bit(result, k) == if k == bit { is_marked } else { has_bit(word, k) }
  }

  mask = u64(1) << bit
  if is_marked { word | mask } else { word & ~mask }
}

// Returns the members in increasing order.
internal fn IndexSet.list(self) -> List<Int> {
  claim terminates
  claim is_increasing(result)
  claim every index in result { 0 <= index < @limit and @has(index) }
  claim every index in 0..@limit { not @has(index) or result.has(index) }

  // Going breadth first finds the bits in increasing order, so the indexes come last.
  var found: List<Int> = [0], visited = 0
  while visited < found.size and found[visited] < @words.size {
    decreases @words.size - visited

    // The walk starts at the root, and each word's bits come after all that were found before.
    invariant 0 <= visited <= found.size and is_increasing(found) and found.has(0)
    invariant visited == 0 or found[visited - 1] >= visited - 1
    invariant every bit in found {
      bit == 0 or (is_set(@words, bit) and visited > 0 and bit / 64 <= found[visited - 1])
    }

    invariant every i in 0..visited {
      found[i] < @words.size and has_bits_of(found, @words, found[i])
    }

    push_set_bits(edit found, @words, found[visited])
    visited += 1
  }

  prove every bit in 0..@words.size * 64 { not is_set(@words, bit) or found.has(bit) } by {
    reaches_bit(@words, found, bit)
  }

  found[visited..].map(bit => bit - @words.size)
}

fn push_set_bits(edit found: List<Int>, words: [u64], word: Int) {
  proved require 0 <= word < words.size and is_increasing(found)
  proved require every bit in found { bit < word * 64 or (bit == 0 and not is_set(words, 0)) }

  claim (old found).is_prefix_of(found) and is_increasing(found)
  claim has_bits_of(found, words, word)
  claim every i in old found.size..found.size { is_set(words, found[i]) and found[i] / 64 == word }

  var bits = words[word]
  spec var from = 0
  while bits != 0 {
    invariant every k in 0..64 { has_bit(bits, k) == (k >= from and has_bit(words[word], k)) }
    invariant every k in 0..from { not has_bit(words[word], k) or found.has(word * 64 + k) }
    invariant every i in old found.size..found.size {
      is_set(words, found[i]) and word * 64 <= found[i] < word * 64 + from
    }

    first = masks.first_set_bit(bits)
    found.push(word * 64 + first)
    bits = masks.clear_first_set_bit(bits)
    spec from = first + 1
  }
}

// The claims are written in terms of these definitions, which are never compiled.

internal spec fn IndexSet.has(self, index: Int) -> Bool { is_set(@words, @words.size + index) }

spec fn is_set(words: [u64], bit: Int) -> Bool {
  0 <= bit < words.size * 64 and has_bit(words[bit / 64], bit % 64)
}

spec fn marks_words(words: [u64]) -> Bool {
  every word in 1..words.size { is_set(words, word) == (words[word] != 0) }
}

internal spec fn is_increasing(numbers: [Int]) -> Bool {
  every later in 0..numbers.size {
    every earlier in 0..later { numbers[earlier] < numbers[later] }
  }
}

spec fn has_bits_of(found: [Int], words: [u64], word: Int) -> Bool {
  every bit in word * 64..word * 64 + 64 { not is_set(words, bit) or found.has(bit) }
}

// A walk from the root that leaves no word unread finds every bit that's set.
proof fn reaches_bit(words: [u64], found: [Int], bit: Int) {
  require marks_words(words) and found.has(0)
  require every word in found { word >= words.size or has_bits_of(found, words, word) }
  decreases max(bit, 0)

  claim not is_set(words, bit) or found.has(bit)

  if bit > 0 { reaches_bit(words, found, bit / 64) }
}

// A set's words depend only on its limit and its members, however it came by them.
internal proof fn same_members_same_set(a: IndexSet, b: IndexSet) {
  require a.limit == b.limit and every index in 0..a.limit { a.has(index) == b.has(index) }

  claim identical(a, b)

  same_words_from(a, b, 0)
}

// Each word holds indexes, or marks words that come after it.
proof fn same_words_from(a: IndexSet, b: IndexSet, first: Int) {
  require a.limit == b.limit and every index in 0..a.limit { a.has(index) == b.has(index) }
  require first >= 0
  decreases max(a.words.size - first, 0)

  claim a.words.size == b.words.size
  claim every word in first..a.words.size { a.words[word] == b.words[word] }

  if first < a.words.size {
    same_words_from(a, b, first + 1)
    prove every bit in a.words.size..a.words.size + a.limit {
      is_set(a.words, bit) == is_set(b.words, bit)
    }

    prove a.words[first] == b.words[first]
  }
}
