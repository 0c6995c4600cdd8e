// A leaf of a PackedMap, which is a list of entries in the order of their keys.

must not panic

import ./divisor { Natural }

// A leaf ends with these bytes, so that any number in it can be read as a whole word.
const padding = 8

// A leaf grows by this many bytes at a time. Doubling would waste a quarter of the map.
const leaf_growth = 64

pub type Bits = Int where 0 <= it <= 60
pub type Step = Int where it == 1 or it == -1

// How many bits a node's keys and values have.
pub data Widths { key: Bits, value: Bits }

pub data Entry { key: Int, value: Int }

// Each entry is a key and then a value, in whole bytes with the lowest first.
pub data Leaf { bytes: [u8], size: Natural, widths: Widths }

pub spec fn is_leaf(bytes: [u8], size: Int, widths: Widths) -> Bool {
  opaque
  has_size(bytes, size, widths) and is_in_order(bytes, size, widths)
}

// The value that a leaf has for a key.
pub spec fn lookup(bytes: [u8], size: Int, widths: Widths, key: Int) -> Int? {
  opaque

  claim if result is not none {
    any position in 0..size { key_at(bytes, widths, position) == key }
  }

  claim if is_in_order(bytes, size, widths) {
    every position in 0..size {
      if key_at(bytes, widths, position) == key { result == value_at(bytes, widths, position) }
    }
  }

  claim if result is some(value) {
    0 <= key < 1 << widths.key and 0 <= value < 1 << widths.value
  }

  decreases size

  if size <= 0 { return none }
  if key_at(bytes, widths, size - 1) == key { return value_at(bytes, widths, size - 1) }
  lookup(bytes, size - 1, widths, key)
}

spec fn has_size(bytes: [u8], size: Int, widths: Widths) -> Bool {
  size >= 0
    and (bytes.size == size * widths.entry_size() + padding or (size == 0 and bytes.is_empty()))
}

spec fn is_in_order(bytes: [u8], size: Int, widths: Widths) -> Bool {
  every later in 0..size {
    every position in 0..later {
      key_at(bytes, widths, position) < key_at(bytes, widths, later)
    }
  }
}

spec fn key_at(bytes: [u8], widths: Widths, position: Int) -> Int {
  opaque

  claim 0 <= result < 1 << widths.key

  number_at(bytes, position * widths.entry_size(), widths.key)
}

spec fn value_at(bytes: [u8], widths: Widths, position: Int) -> Int {
  opaque

  claim 0 <= result < 1 << widths.value

  number_at(bytes, position * widths.entry_size() + byte_count(widths.key), widths.value)
}

spec fn same_entry(a: [u8], from: Int, b: [u8], to: Int, widths: Widths) -> Bool {
  key_at(b, widths, to) == key_at(a, widths, from)
    and value_at(b, widths, to) == value_at(a, widths, from)
}

spec fn number_at(bytes: [u8], at: Int, bits: Bits) -> Int {
  opaque

  claim 0 <= result < 1 << bits

  if 0 <= at <= bytes.size - 8 { Int(low_bits(bytes.load_le64(at), bits)) } else { 0 }
}

spec fn low_bits(word: u64, bits: Bits) -> u64 { word & ((u64(1) << bits) - 1) }

pub spec fn Leaf.is_valid(self) -> Bool { is_leaf(@bytes, @size, @widths) }

pub spec fn Leaf.get(self, key: Int) -> Int? { lookup(@bytes, @size, @widths, key) }

// Returns whether the key is new.
pub fn put(edit bytes: List<u8>, size: Natural, widths: Widths, key: Int, value: Int) -> Bool {
  proved require is_leaf(bytes, size, widths)
  proved require 0 <= key < 1 << widths.key and 0 <= value < 1 << widths.value
  claim result == (lookup(old bytes, size, widths, key) is none)
  claim is_leaf(bytes, size + Int(result), widths)
  claim every other: Int {
    lookup(bytes, size + Int(result), widths, other)
      == if other == key { some(value) } else { lookup(old bytes, size, widths, other) }
  }

  spec before = bytes
  leaf = Leaf { bytes, size, widths }
  position = leaf.count_below(key)
  is_new = position == size or leaf.key(position) != key
  if is_new { open_gap(edit bytes, proof_only(size), position, widths) }
  write_entry(edit bytes, proof_only(size + Int(is_new)), position, widths, key, value)
  proof entry_is_put(before, bytes, size, widths, position, Int(is_new))
  is_new
}

// `added` is 1 if the entry at `position` is new, and 0 if it replaces one with the same key.
proof fn entry_is_put(a: [u8], b: [u8], size: Int, widths: Widths, position: Int, added: Int) {
  spec key = key_at(b, widths, position)

  require 0 <= added <= 1, 0 <= position < size + added, is_in_order(a, size, widths)
  require every at in 0..size { (at < position) == (key_at(a, widths, at) < key) }
  require (added == 0) == (position < size and key_at(a, widths, position) == key)
  require every at in 0..position { same_entry(a, at, b, at, widths) }
  require every at in position + 1..size + added { same_entry(a, at - added, b, at, widths) }

  claim is_in_order(b, size + added, widths)
  claim every other: Int {
    lookup(b, size + added, widths, other)
      == if other == key {
        some(value_at(b, widths, position))
      } else {
        lookup(a, size, widths, other)
      }
  }
}

// The entry with the least key in `from..end`.
pub fn Leaf.first_in(self, from: Int, end: Int) -> Entry? {
  proved require @is_valid()
  claim if result is some(entry) { from <= entry.key < end and @get(entry.key) == entry.value }
  claim every key in from..(result?.key else end) { @get(key) is none }

  position = @count_below(from)
  if position == @size or @key(position) >= end { return none }
  Entry { key: @key(position), value: @value(position) }
}

// Goes from `from` by steps of 1 or -1 to a key that's absent. That may be just outside the leaf.
pub fn Leaf.first_absent(self, from: Int, step: Step) -> Int {
  proved require @is_valid() and 0 <= from < 1 << @widths.key
  claim @get(result) is none
  claim if step > 0 { from <= result <= 1 << @widths.key } else { -1 <= result <= from }
  claim every key in from..result { @get(key) is not none }
  claim every key in result + 1..from + 1 { @get(key) is not none }

  position = @count_below(from)
  if position == @size or @key(position) != from { return from }
  proof keys_are_spread(@bytes, @size, @widths)
  if step > 0 {
    run = (@size - position).partition_point(n => @key(position + n) == from + n)
    prove every key in from..from + run { @get(key) is not none } by {
      prove key_at(@bytes, @widths, position + key - from) == key
    }

    from + run
  } else {
    run = (position + 1).partition_point(n => @key(position - n) == from - n)
    prove every key in from - run + 1..from + 1 { @get(key) is not none } by {
      prove key_at(@bytes, @widths, position + key - from) == key
    }

    from - run
  }
}

// Adds each key to a list, counting from `base`.
pub fn Leaf.add_keys(self, base: Natural, edit keys: List<Int>) {
  proved require @is_valid() and base + (1 << @widths.key) <= 1 << 60
  claim every key: Int {
    keys.has(key) == ((old keys).has(key) or @get(key - base) is not none)
  }

  for position in 0..@size {
    invariant every key: Int {
      keys.has(key)
        == ((old keys).has(key) or lookup(@bytes, position, @widths, key - base) is not none)
    }

    keys.push(base + @key(position))
  }
}

// The entries from `first` to `end`, with their keys counted from `base` and cut to `key_bits`.
pub fn Leaf.part(self, first: Natural, end: Natural, base: Natural, key_bits: Bits) -> List<u8> {
  spec narrow = Widths { ..@widths, key: key_bits }
  proved require @is_valid() and key_bits <= @widths.key
  proved require @is_count_below(base, first) and @is_count_below(base + (1 << key_bits), end)
  claim first <= end and is_leaf(result, end - first, narrow)
  claim every key in 0..1 << key_bits {
    lookup(result, end - first, narrow, key) == @get(base + key)
  }

  size = end - first
  if size == 0 { return [] }
  widths = Widths { ..@widths, key: key_bits }
  var bytes = List.filled(size * widths.entry_size() + padding, u8(0))
  for position in 0..size {
    invariant every done in 0..position {
      key_at(bytes, widths, done) == key_at(@bytes, @widths, first + done) - base
        and value_at(bytes, widths, done) == value_at(@bytes, @widths, first + done)
    }

    key = @key(first + position) - base
    write_entry(edit bytes, proof_only(size), position, widths, key, @value(first + position))
  }

  bytes
}

pub spec fn Leaf.is_count_below(self, key: Int, count: Int) -> Bool {
  0 <= count <= @size and every position in 0..@size {
    (position < count) == (key_at(@bytes, @widths, position) < key)
  }
}

pub fn Leaf.count_below(self, key: Int) -> Int {
  proved require @is_valid()
  claim @is_count_below(key, result)
  claim if key >= 1 << @widths.key { result == @size }

  // A leaf is seldom in the cache, and a binary search would wait for one line after another.
  for at in 0..@bytes.size by 64 { @bytes.prefetch(at) }
  @size.partition_point(position => @key(position) < key)
}

fn Leaf.key(self, position: Int) -> Int {
  proved require @is_valid() and 0 <= position < @size
  claim result == key_at(@bytes, @widths, position)

  read_number(@bytes, position * @widths.entry_size(), @widths.key)
}

fn Leaf.value(self, position: Int) -> Int {
  proved require @is_valid() and 0 <= position < @size
  claim result == value_at(@bytes, @widths, position)

  read_number(@bytes, position * @widths.entry_size() + byte_count(@widths.key), @widths.value)
}

// Makes room for an entry at `position`, in a leaf of `size` entries.
fn open_gap(edit bytes: List<u8>, size: ProofOnly<Int>, position: Int, widths: Widths) {
  proved require has_size(bytes, size, widths) and 0 <= position <= size
  claim has_size(bytes, size + 1, widths)
  claim every at in 0..position { same_entry(old bytes, at, bytes, at, widths) }
  claim every at in position + 1..size + 1 { same_entry(old bytes, at - 1, bytes, at, widths) }

  spec before = bytes
  start = position * widths.entry_size()
  end = max(bytes.size - padding, 0)
  new_size = end + widths.entry_size() + padding
  bytes.reserve_exact(new_size.round_up(leaf_growth) - bytes.size)
  bytes.grow_to(new_size, 0)
  bytes.copy_items(start, start + widths.entry_size(), end - start)
  prove every at in 0..position { same_entry(before, at, bytes, at, widths) } by {
    same_bytes_same_entry(before, at, bytes, at, widths)
  }
}

fn write_entry(
  edit bytes: [u8],
  size: ProofOnly<Int>,
  position: Int,
  widths: Widths,
  key: Int,
  value: Int,
) {
  proved require has_size(bytes, size, widths) and 0 <= position < size
  proved require 0 <= key < 1 << widths.key and 0 <= value < 1 << widths.value
  claim key_at(bytes, widths, position) == key and value_at(bytes, widths, position) == value
  claim every other in 0..size {
    other == position or same_entry(old bytes, other, bytes, other, widths)
  }

  spec before = bytes
  at = position * widths.entry_size()
  write_number(edit bytes, at, widths.key, key)
  spec with_key = bytes
  write_number(edit bytes, at + byte_count(widths.key), widths.value, value)
  proof same_bytes_same_number(with_key, at, bytes, at, widths.key)
  prove every other in 0..size {
    other == position or same_entry(before, other, bytes, other, widths)
  } by {
    same_bytes_same_entry(before, other, bytes, other, widths)
  }
}

fn read_number(bytes: [u8], at: Int, bits: Bits) -> Int {
  proved require 0 <= at <= bytes.size - 8
  claim result == number_at(bytes, at, bits)

  Int(bytes.load_le64(at) & ones(bits))
}

fn write_number(edit bytes: [u8], at: Int, bits: Bits, number: Int) {
  proved require 0 <= at <= bytes.size - 8 and 0 <= number < 1 << bits
  claim number_at(bytes, at, bits) == number
  claim every other in 0..bytes.size {
    at <= other < at + byte_count(bits) or bytes[other] == (old bytes)[other]
  }

  bytes.store_le64(at, with_low_bits(bytes.load_le64(at), bits, u64(number)))
}

inline fn with_low_bits(word: u64, bits: Bits, number: u64) -> u64 {
  proved require number < u64(1) << bits
  claim low_bits(result, bits) == number
  claim every k in 0..8 {
    if bits <= 8 * k { byte_of(result, k) == byte_of(word, k) }
  }

  (word & ~ones(bits)) | number
}

fn Widths.entry_size(self) -> Int { byte_count(@key) + byte_count(@value) }

fn byte_count(bits: Bits) -> Int { (bits + 7) >> 3 }

fn ones(bits: Bits) -> u64 { (u64(1) << bits) - 1 }

proof fn same_bytes_same_entry(a: [u8], from: Int, b: [u8], to: Int, widths: Widths) {
  spec size = widths.entry_size()

  require 0 <= from, from * size + size + padding <= a.size
  require 0 <= to, to * size + size + padding <= b.size
  require every at in from * size..from * size + size { a[at] == b[at - from * size + to * size] }

  claim same_entry(a, from, b, to, widths)

  spec key_size = byte_count(widths.key)
  same_bytes_same_number(a, from * size, b, to * size, widths.key)
  same_bytes_same_number(a, from * size + key_size, b, to * size + key_size, widths.value)
}

proof fn same_bytes_same_number(a: [u8], from: Int, b: [u8], to: Int, bits: Bits) {
  require 0 <= from <= a.size - 8, 0 <= to <= b.size - 8
  require every at in from..from + byte_count(bits) { a[at] == b[at - from + to] }
  claim number_at(a, from, bits) == number_at(b, to, bits)
}

proof fn keys_are_spread(bytes: [u8], size: Int, widths: Widths) {
  require is_in_order(bytes, size, widths)
  claim every later in 0..size {
    every position in 0..later + 1 {
      key_at(bytes, widths, position) - position <= key_at(bytes, widths, later) - later
    }
  }

  decreases size

  if size > 1 {
    keys_are_spread(bytes, size - 1, widths)
    prove key_at(bytes, widths, size - 2) < key_at(bytes, widths, size - 1)
  }
}

// A leaf has no more entries than there are keys, and if it has as many then it has them all.
pub proof fn size_counts_keys(bytes: [u8], size: Int, widths: Widths) {
  require is_leaf(bytes, size, widths)
  claim 0 <= size <= 1 << widths.key
  claim if size == 1 << widths.key {
    every key in 0..size { lookup(bytes, size, widths, key) is not none }
  }

  keys_are_spread(bytes, size, widths)
  if size > 0 {
    prove key_at(bytes, widths, 0) + size - 1 <= key_at(bytes, widths, size - 1)
  }
}
