test "it gives back its numbers, at any width" (numbers: List<u64>, width: Width) {
  narrow = numbers.map(number => Int(number & ((u64(1) << width) - 1)))
  list = PackedList(narrow.size, width, index => narrow[index])
  for index, number in narrow { expect list.get(index) == number }
}
