// An ordered map from numbers to numbers, which keeps each in as few bytes as its limit allows.
//
// It's a trie whose leaves are sorted lists. A node covers 2^bits keys, which it counts from 0, so
// a leaf only stores the bits that its path doesn't give. Each node knows its size, and so a search
// for an absent key can pass over any that's full.

must not panic

import ./divisor { Natural }
import ./leaf as leaves { Entry, Leaf, Step, Widths }

const digit_bits = 4
const fan_out = 1 << digit_bits
const max_leaf_size = 256

pub type PackedMap { root: Node, widths: Widths }
  claim @root.is_valid(@widths)

type Node { size: Natural = 0, parts: Parts = :entries([]) }
type Parts = entries(List<u8>) | children(List<Node>)

// What the map holds. Each method's claims say what it does in these terms.
pub spec fn PackedMap.at(self, key: Int) -> Int? { @root.at(@widths, key) }

pub spec fn PackedMap.has_room_for(self, key: Int, value: Int) -> Bool {
  0 <= key < 1 << @widths.key and 0 <= value < 1 << @widths.value
}

spec fn Node.at(self, widths: Widths, key: Int) -> Int? {
  opaque

  claim if result is not none { 0 <= key < 1 << widths.key }
  decreases widths.key

  match @parts {
    :entries(bytes) => leaves.lookup(bytes, @size, widths, key)
    :children(children) => {
      if widths.key < digit_bits or not (0 <= key < 1 << widths.key) { return none }
      narrow = of_child(widths)
      digit = key >> narrow.key
      if digit >= children.size { return none }
      children[digit].at(narrow, key - digit * (1 << narrow.key))
    }
  }
}

spec fn Node.is_valid(self, widths: Widths) -> Bool {
  decreases widths.key

  match @parts {
    :entries(bytes) => leaves.is_leaf(bytes, @size, widths)
    :children(children) => widths.key >= digit_bits
      and children.size == fan_out
      and @size == children.sum(child => child.size)
      and every child in children { child.is_valid(of_child(widths)) }
  }
}

pub fn PackedMap.new(max_key: Size, max_value: Natural) -> PackedMap {
  proved require max_value < 1 << 60
  claim result.has_room_for(max_key, max_value) and result.size() == 0
  claim every key: Int { result.at(key) is none }

  key = max_key.bit_width().round_up(digit_bits)
  PackedMap { root: Node {}, widths: Widths { key, value: max_value.bit_width() } }
}

pub fn PackedMap.size(self) -> Natural {
  claim result <= 1 << 60

  proof size_counts_keys(@root, @widths)
  @root.size
}

pub fn PackedMap.get(self, key: Size) -> Int? {
  claim result == @at(key)

  (try @first_in(key, key + 1)).value
}

pub fn PackedMap.put(edit self, key: Size, value: Int) {
  proved require @has_room_for(key, value)
  claim @widths == old @widths and @size() == (old self).size() + Int((old self).at(key) is none)
  claim every other: Int {
    @at(other) == if other == key { some(value) } else { (old self).at(other) }
  }

  _ = @root.put(@widths, key, value)
}

// The entry with the least key in `from..end`.
pub fn PackedMap.first_in(self, from: Size, end: Natural) -> Entry? {
  claim if result is some(entry) { from <= entry.key < end and @at(entry.key) == entry.value }
  claim every key in from..(result?.key else end) { @at(key) is none }

  @root.first_in(@widths, from, end)
}

// The least key that's absent, and is at least `key`.
pub fn PackedMap.absent_at_least(self, key: Size) -> Int {
  proved require @has_room_for(key, 0)
  claim key <= result and @at(result) is none
  claim every present in key..result { @at(present) is not none }

  @root.first_absent(@widths, key, 1)
}

// The greatest key that's absent, is less than `key`, and isn't negative.
pub fn PackedMap.absent_below(self, key: Size) -> Size? {
  proved require @has_room_for(key, 0)
  claim if result is some(absent) { absent < key and @at(absent) is none }
  claim every present in 0..key {
    @at(present) is not none or (result is some(absent) and present <= absent)
  }

  if key == 0 { none } else { Size.of(@root.first_absent(@widths, key - 1, -1)) }
}

// The keys, in order.
pub fn PackedMap.keys(self) -> List<Int> {
  claim every key: Int { result.has(key) == (@at(key) is not none) }

  var keys = List<Int>()
  keys.reserve_exact(@root.size)
  @root.add_keys(@widths, 0, edit keys)
  keys
}

// Returns whether the key is new.
fn Node.put(edit self, widths: Widths, key: Int, value: Int) -> Bool {
  proved require @is_valid(widths)
  proved require 0 <= key < 1 << widths.key and 0 <= value < 1 << widths.value
  claim @is_valid(widths)
  claim result == ((old self).at(widths, key) is none) and @size == old @size + Int(result)
  claim every other: Int {
    @at(widths, other) == if other == key { some(value) } else { (old self).at(widths, other) }
  }

  decreases widths.key

  spec before = self
  proof size_counts_keys(self, widths)
  is_new = match edit @parts {
    :children(children) => {
      narrow = of_child(widths)
      digit = key >> narrow.key
      children[digit].put(narrow, key - (digit << narrow.key), value)
    }
    :entries(bytes) => leaves.put(edit bytes, @size, widths, key, value)
  }

  @size += Int(is_new)
  prove every other: Int {
    @at(widths, other) == if other == key { some(value) } else { before.at(widths, other) }
  }

  if @size > max_leaf_size and @parts is :entries(bytes) {
    self = split(Leaf { bytes, size: @size, widths })
  }

  is_new
}

fn Node.first_in(self, widths: Widths, from: Natural, end: Natural) -> Entry? {
  proved require @is_valid(widths)
  claim if result is some(entry) {
    from <= entry.key < end and @at(widths, entry.key) == entry.value
  }

  claim every key in from..(result?.key else end) { @at(widths, key) is none }
  decreases widths.key

  match @parts {
    :children(children) => {
      narrow = of_child(widths)
      for digit in from >> narrow.key..min(((end - 1) >> narrow.key) + 1, fan_out) {
        invariant every key in from..min(digit * (1 << narrow.key), end) {
          @at(widths, key) is none
        }

        proof child_has_its_keys(self, widths, digit)
        base = digit << narrow.key
        entry = children[digit].first_in(narrow, max(from - base, 0), end - base) else continue
        return Entry { ..entry, key: base + entry.key }
      }

      none
    }
    :entries(bytes) => Leaf { bytes, size: @size, widths }.first_in(from, end)
  }
}

// Goes from `from` by steps of 1 or -1 to a key that's absent. That may be just outside the node.
fn Node.first_absent(self, widths: Widths, from: Int, step: Step) -> Int {
  proved require @is_valid(widths) and 0 <= from < 1 << widths.key
  claim @at(widths, result) is none
  claim if step > 0 { from <= result <= 1 << widths.key } else { -1 <= result <= from }
  claim every key in from..result { @at(widths, key) is not none }
  claim every key in result + 1..from + 1 { @at(widths, key) is not none }
  decreases widths.key

  proof size_counts_keys(self, widths)
  if @size == 1 << widths.key {
    return if step > 0 { @size } else { -1 }
  }

  match @parts {
    :children(children) => {
      narrow = of_child(widths)
      var key = from, digit = from >> narrow.key
      while 0 <= digit < fan_out {
        // Every key that it has passed is present, going up,
        invariant every present in from..key { @at(widths, present) is not none }

        // or going down.
        invariant every present in key + 1..from + 1 { @at(widths, present) is not none }
        decreases if step > 0 { fan_out - digit } else { digit + 1 }

        proof child_has_its_keys(self, widths, digit)
        base = digit << narrow.key
        key = base + children[digit].first_absent(narrow, key - base, step)
        if base <= key < base + (1 << narrow.key) { break }
        digit += step
      }

      key
    }
    :entries(bytes) => Leaf { bytes, size: @size, widths }.first_absent(from, step)
  }
}

// Adds each key to a list, counting from `base`.
fn Node.add_keys(self, widths: Widths, base: Natural, edit keys: List<Int>) {
  proved require @is_valid(widths) and base + (1 << widths.key) <= 1 << 60
  claim every key: Int {
    keys.has(key) == ((old keys).has(key) or @at(widths, key - base) is not none)
  }

  decreases widths.key

  match @parts {
    :children(children) => {
      narrow = of_child(widths)
      for digit, child in children {
        invariant every key: Int {
          keys.has(key)
            == ((old keys).has(key)
              or (key - base < digit * (1 << narrow.key) and @at(widths, key - base) is not none))
        }

        child.add_keys(narrow, base + (digit << narrow.key), edit keys)
      }
    }
    :entries(bytes) => Leaf { bytes, size: @size, widths }.add_keys(base, edit keys)
  }
}

fn split(leaf: Leaf) -> Node {
  proved require leaf.is_valid() and leaf.widths.key >= digit_bits
  claim result.is_valid(leaf.widths) and result.size == leaf.size
  claim every key: Int { result.at(leaf.widths, key) == leaf.get(key) }

  narrow = of_child(leaf.widths)
  var children = List<Node>(), first = leaf.count_below(0)
  children.reserve_exact(fan_out)
  for digit in 0..fan_out {
    invariant children.size == digit and leaf.is_count_below(digit * (1 << narrow.key), first)
    invariant first == children.sum(child => child.size) and (digit < fan_out or first == leaf.size)
    invariant every child in children { child.is_valid(narrow) }
    invariant every done, child in children { is_part(child, leaf, done) }

    base = digit << narrow.key
    end = leaf.count_below(base + (1 << narrow.key))
    bytes = leaf.part(first, end, base, narrow.key)
    child = Node { size: end - first, parts: :entries(bytes) }
    prove is_part(child, leaf, digit)
    children.push(child)
    first = end
  }

  Node { size: leaf.size, parts: :children(children) }
}

spec fn is_part(child: Node, leaf: Leaf, digit: Int) -> Bool {
  require leaf.widths.key >= digit_bits

  narrow = of_child(leaf.widths)
  every key in 0..1 << narrow.key {
    child.at(narrow, key) == leaf.get(digit * (1 << narrow.key) + key)
  }
}

fn of_child(widths: Widths) -> Widths {
  require widths.key >= digit_bits
  claim 1 << widths.key == fan_out * (1 << result.key)

  Widths { ..widths, key: widths.key - digit_bits }
}

proof fn child_has_its_keys(node: Node, widths: Widths, digit: Int) {
  require node.is_valid(widths), widths.key >= digit_bits, 0 <= digit < fan_out

  spec narrow = of_child(widths)
  spec base = digit * (1 << narrow.key)
  claim 0 <= base and base + (1 << narrow.key) <= 1 << widths.key
  claim if node.parts is :children(children) {
    every key in base..base + (1 << narrow.key) {
      node.at(widths, key) == children[digit].at(narrow, key - base)
    }
  }
}

// A node has no more entries than it has keys, and if it has as many then it has them all.
proof fn size_counts_keys(node: Node, widths: Widths) {
  require node.is_valid(widths)
  claim node.size <= 1 << widths.key
  claim if node.size == 1 << widths.key {
    every key in 0..node.size { node.at(widths, key) is not none }
  }

  decreases widths.key

  if node.parts is :entries(bytes) { leaves.size_counts_keys(bytes, node.size, widths) }
  if node.parts is :children(children) {
    spec narrow = of_child(widths)
    prove every child in children { child.size <= 1 << narrow.key } by {
      size_counts_keys(child, narrow)
    }

    all_are_full(children, 1 << narrow.key)
    if node.size == 1 << widths.key {
      prove every key in 0..node.size { node.at(widths, key) is not none } by {
        size_counts_keys(children[key >> narrow.key], narrow)
      }
    }
  }
}

proof fn all_are_full(nodes: [Node], most: Int) {
  require every node in nodes { node.size <= most }
  claim nodes.sum(node => node.size) <= nodes.size * most
  claim if nodes.sum(node => node.size) == nodes.size * most {
    every node in nodes { node.size == most }
  }

  if nodes.size > 0 { all_are_full(nodes[..nodes.size - 1], most) }
}
