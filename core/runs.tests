type Small = Int where 0 <= it < 24

test "it finds the same gaps as a search of a list" (numbers: List<Small>) {
  var runs = Runs()
  for number in numbers { runs.add(number) }
  absent = List.filled_by(26, number => number).filter(number => not numbers.any(n => n == number))
  for from in 0..26 {
    expect absent.first_where(number => number >= from) == runs.absent_at_least(from)
    expect absent.last_where(number => number < from) == runs.absent_below(from)
  }
}

test "a number joins the runs on both sides of it" {
  var runs = Runs()
  for number in 0..5000 by 2 { runs.add(number) }
  for number in 1..5000 by 2 { runs.add(number) }
  expect runs.ends.size == 1
  expect runs.absent_at_least(17) == 5000 and runs.absent_below(5000) is none
}
