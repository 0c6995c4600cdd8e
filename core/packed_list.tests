test "it gives back its numbers, at any width" (numbers: List<u64>, width: Width) {
  narrow = numbers.map(number => Int(number & ((u64(1) << width) - 1)))
  var list = PackedList(narrow.size, width)
  for number in narrow { list.push(number) }
  for index, number in narrow { expect list.get(index) == number }
}
