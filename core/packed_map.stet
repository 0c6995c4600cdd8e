// An ordered map from numbers to numbers, which keeps each in as few bytes as its limit allows.
//
// It's a trie whose leaves are sorted lists. A node covers 2^bits keys, which it counts from 0, so
// a leaf only stores the bits that its path doesn't give. Each node knows its size, and so a search
// for an absent key can pass over any that's full.

const digit_bits = 4
const fan_out = 1 << digit_bits
const max_leaf_size = 256

// A leaf ends with these bytes, so that any number in it can be read as a whole word.
const padding = 8

// A leaf grows by this many bytes at a time. Doubling would waste a quarter of the map.
const leaf_growth = 64

type Bits = Int where 0 <= it <= 60

pub data Entry { key: Int, value: Int }

pub type PackedMap { root: Node, widths: Widths }

// How many bits a node's keys and values have.
data Widths { key: Bits, value: Bits }

type Node { size: Size = 0, parts: Parts = :entries([]) }
type Parts = entries(List<u8>) | children(List<Node>)

pub fn PackedMap.new(max_key: Size, max_value: Int) -> PackedMap {
  key = max_key.bit_width().round_up(digit_bits)
  PackedMap { root: Node {}, widths: Widths { key, value: max_value.bit_width() } }
}

pub fn PackedMap.size(self) -> Size { @root.size }

pub fn PackedMap.get(self, key: Size) -> Int? { (try @first_in(key, key + 1)).value }

pub fn PackedMap.put(edit self, key: Size, value: Int) {
  require key < 1 << @widths.key, 0 <= value < 1 << @widths.value

  _ = @root.put(@widths, key, value)
}

// The entry with the least key in `from..end`.
pub fn PackedMap.first_in(self, from: Size, end: Int) -> Entry? {
  require from < 1 << @widths.key

  @root.first_in(@widths, from, end)
}

// The least key that's absent, and is at least `key`.
pub fn PackedMap.absent_at_least(self, key: Size) -> Int {
  require key < 1 << @widths.key

  @root.first_absent(@widths, key, 1)
}

// The greatest key that's absent, is less than `key`, and isn't negative.
pub fn PackedMap.absent_below(self, key: Size) -> Size? {
  require key < 1 << @widths.key

  if key == 0 { none } else { Size.of(@root.first_absent(@widths, key - 1, -1)) }
}

// Calls `visit` with each key, in order.
pub fn PackedMap.each_key(self, visit: fn(Int)) { @root.each_key(@widths, 0, visit) }

// Returns whether the key is new.
fn Node.put(edit self, widths: Widths, key: Int, value: Int) -> Bool {
  is_new = match edit @parts {
    :children(children) => {
      narrow = widths.of_child()
      children[key >> narrow.key].put(narrow, key & ones(narrow.key), value)
    }
    :entries(bytes) => {
      leaf = Leaf { bytes, size: @size, widths }
      position = leaf.count_below(key)
      is_absent = position == @size or leaf.key(position) != key
      if is_absent {
        open_gap(edit bytes, position * widths.entry_size(), widths.entry_size())
      }

      write_entry(edit bytes, position, widths, key, value)
      is_absent
    }
  }

  @size += Int(is_new)
  if @size > max_leaf_size and @parts is :entries(bytes) {
    @parts = :children(Leaf { bytes, size: @size, widths }.split())
  }

  is_new
}

fn Node.first_in(self, widths: Widths, from: Int, end: Int) -> Entry? {
  match @parts {
    :children(children) => {
      narrow = widths.of_child()
      for digit in from >> narrow.key..=min((end - 1) >> narrow.key, fan_out - 1) {
        base = digit << narrow.key
        entry = children[digit].first_in(narrow, max(from - base, 0), end - base) else continue
        return Entry { ..entry, key: base + entry.key }
      }

      none
    }
    :entries(bytes) => {
      leaf = Leaf { bytes, size: @size, widths }
      position = leaf.count_below(from)
      if position == @size or leaf.key(position) >= end { return none }
      Entry { key: leaf.key(position), value: leaf.value(position) }
    }
  }
}

// Goes from `from` by steps of 1 or -1 to a key that's absent. That may be just outside the node.
fn Node.first_absent(self, widths: Widths, from: Int, step: Int) -> Int {
  if @size == 1 << widths.key {
    return if step > 0 { @size } else { -1 }
  }

  match @parts {
    :children(children) => {
      narrow = widths.of_child()
      var key = from
      while 0 <= key < 1 << widths.key {
        digit = key >> narrow.key
        base = digit << narrow.key
        key = base + children[digit].first_absent(narrow, key - base, step)
        if key >> narrow.key == digit { break }
      }

      key
    }
    :entries(bytes) => {
      leaf = Leaf { bytes, size: @size, widths }
      position = leaf.count_below(from)
      if position == @size or leaf.key(position) != from { return from }
      room = if step > 0 { @size - position } else { position + 1 }
      from + step * room.partition_point(n => leaf.key(position + step * n) == from + step * n)
    }
  }
}

fn Node.each_key(self, widths: Widths, base: Int, visit: fn(Int)) {
  match @parts {
    :children(children) => {
      narrow = widths.of_child()
      for digit, child in children { child.each_key(narrow, base + (digit << narrow.key), visit) }
    }
    :entries(bytes) => {
      leaf = Leaf { bytes, size: @size, widths }
      for position in 0..@size { visit(base + leaf.key(position)) }
    }
  }
}

// A leaf's entries. Each is a key and then a value, in whole bytes with the lowest first.
type Leaf { bytes: [u8], size: Size, widths: Widths }

fn Leaf.key(self, position: Int) -> Int {
  read_number(@bytes, position * @widths.entry_size(), @widths.key)
}

fn Leaf.value(self, position: Int) -> Int {
  read_number(@bytes, position * @widths.entry_size() + byte_count(@widths.key), @widths.value)
}

fn Leaf.count_below(self, key: Int) -> Int {
  // A leaf is seldom in the cache, and a binary search would wait for one line after another.
  for at in 0..@bytes.size by 64 { @bytes.prefetch(at) }
  @size.partition_point(position => @key(position) < key)
}

fn Leaf.split(self) -> List<Node> {
  narrow = @widths.of_child()
  List.filled_by(fan_out, digit => {
    first = @count_below(digit << narrow.key)
    size = @count_below((digit + 1) << narrow.key) - first
    if size == 0 { return Node {} }
    var bytes = List.filled(size * narrow.entry_size() + padding, u8(0))
    for position in 0..size {
      key = @key(first + position) & ones(narrow.key)
      write_entry(edit bytes, position, narrow, key, @value(first + position))
    }

    Node { size, parts: :entries(bytes) }
  })
}

fn open_gap(edit bytes: List<u8>, at: Int, size: Int) {
  end = max(bytes.size - padding, 0)
  new_size = end + size + padding
  bytes.reserve_exact(new_size.round_up(leaf_growth) - bytes.size)
  bytes.grow_to(new_size, 0)
  bytes.copy_items(at, at + size, end - at)
}

fn write_entry(edit bytes: [u8], position: Int, widths: Widths, key: Int, value: Int) {
  at = position * widths.entry_size()
  write_number(edit bytes, at, widths.key, key)
  write_number(edit bytes, at + byte_count(widths.key), widths.value, value)
}

fn read_number(bytes: [u8], at: Int, bits: Bits) -> Int {
  Int(bytes.load_le64(at) & u64(ones(bits)))
}

fn write_number(edit bytes: [u8], at: Int, bits: Bits, number: Int) {
  bytes.store_le64(at, (bytes.load_le64(at) & ~u64(ones(bits))) | u64(number))
}

fn Widths.of_child(self) -> Widths { Widths { ..self, key: @key - digit_bits } }

fn Widths.entry_size(self) -> Int { byte_count(@key) + byte_count(@value) }

fn byte_count(bits: Bits) -> Int { (bits + 7) >> 3 }

fn ones(bits: Bits) -> Int { (1 << bits) - 1 }
