// An ordered map from numbers to numbers, which keeps each in as few bytes as its limit allows.
//
// It's a trie whose leaves are sorted lists. A node covers 2^bits keys, which it counts from 0, so
// a leaf only stores the bits that its path doesn't give. Each node knows its size, and so a search
// for an absent key can pass over any that's full.

import ./divisor { Natural }
import ./leaf as leaves { Entry, Leaf, Widths }

const digit_bits = 4
const fan_out = 1 << digit_bits
const max_leaf_size = 256

pub type PackedMap { root: Node, widths: Widths }

type Node { size: Natural = 0, parts: Parts = :entries([]) }
type Parts = entries(List<u8>) | children(List<Node>)

pub fn PackedMap.new(max_key: Size, max_value: Natural) -> PackedMap {
  key = max_key.bit_width().round_up(digit_bits)
  PackedMap { root: Node {}, widths: Widths { key, value: max_value.bit_width() } }
}

pub fn PackedMap.size(self) -> Natural { @root.size }

pub fn PackedMap.get(self, key: Size) -> Int? { (try @first_in(key, key + 1)).value }

pub fn PackedMap.put(edit self, key: Size, value: Int) {
  require key < 1 << @widths.key, 0 <= value < 1 << @widths.value

  _ = @root.put(@widths, key, value)
}

// The entry with the least key in `from..end`.
pub fn PackedMap.first_in(self, from: Size, end: Natural) -> Entry? {
  require from < 1 << @widths.key

  @root.first_in(@widths, from, end)
}

// The least key that's absent, and is at least `key`.
pub fn PackedMap.absent_at_least(self, key: Size) -> Int {
  require key < 1 << @widths.key

  @root.first_absent(@widths, key, 1)
}

// The greatest key that's absent, is less than `key`, and isn't negative.
pub fn PackedMap.absent_below(self, key: Size) -> Size? {
  require key < 1 << @widths.key

  if key == 0 { none } else { Size.of(@root.first_absent(@widths, key - 1, -1)) }
}

// The keys, in order.
pub fn PackedMap.keys(self) -> List<Int> {
  var keys = List<Int>()
  keys.reserve_exact(@root.size)
  @root.add_keys(@widths, 0, edit keys)
  keys
}

// Returns whether the key is new.
fn Node.put(edit self, widths: Widths, key: Int, value: Int) -> Bool {
  is_new = match edit @parts {
    :children(children) => {
      narrow = of_child(widths)
      digit = key >> narrow.key
      children[digit].put(narrow, key - (digit << narrow.key), value)
    }
    :entries(bytes) => leaves.put(edit bytes, @size, widths, key, value)
  }

  @size += Int(is_new)
  if @size > max_leaf_size and @parts is :entries(bytes) {
    @parts = :children(split(Leaf { bytes, size: @size, widths }))
  }

  is_new
}

fn Node.first_in(self, widths: Widths, from: Natural, end: Natural) -> Entry? {
  match @parts {
    :children(children) => {
      narrow = of_child(widths)
      for digit in from >> narrow.key..min(((end - 1) >> narrow.key) + 1, fan_out) {
        base = digit << narrow.key
        entry = children[digit].first_in(narrow, max(from - base, 0), end - base) else continue
        return Entry { ..entry, key: base + entry.key }
      }

      none
    }
    :entries(bytes) => Leaf { bytes, size: @size, widths }.first_in(from, end)
  }
}

// Goes from `from` by steps of 1 or -1 to a key that's absent. That may be just outside the node.
fn Node.first_absent(self, widths: Widths, from: Int, step: Int) -> Int {
  if @size == 1 << widths.key {
    return if step > 0 { @size } else { -1 }
  }

  match @parts {
    :children(children) => {
      narrow = of_child(widths)
      var key = from
      while 0 <= key < 1 << widths.key {
        digit = key >> narrow.key
        base = digit << narrow.key
        key = base + children[digit].first_absent(narrow, key - base, step)
        if base <= key < base + (1 << narrow.key) { break }
      }

      key
    }
    :entries(bytes) => Leaf { bytes, size: @size, widths }.first_absent(from, step)
  }
}

// Adds each key to a list, counting from `base`.
fn Node.add_keys(self, widths: Widths, base: Natural, edit keys: List<Int>) {
  match @parts {
    :children(children) => {
      narrow = of_child(widths)
      for digit, child in children {
        child.add_keys(narrow, base + (digit << narrow.key), edit keys)
      }
    }
    :entries(bytes) => Leaf { bytes, size: @size, widths }.add_keys(base, edit keys)
  }
}

fn split(leaf: Leaf) -> List<Node> {
  narrow = of_child(leaf.widths)
  var children = List<Node>(), first = leaf.count_below(0)
  children.reserve_exact(fan_out)
  for digit in 0..fan_out {
    base = digit << narrow.key
    end = leaf.count_below(base + (1 << narrow.key))
    bytes = leaf.part(first, end, base, narrow.key)
    children.push(Node { size: end - first, parts: :entries(bytes) })
    first = end
  }

  children
}

fn of_child(widths: Widths) -> Widths { Widths { ..widths, key: widths.key - digit_bits } }
