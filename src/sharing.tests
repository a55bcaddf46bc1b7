import ./helpers { word }

fn of_lengths(lengths: [Int]) -> List<Word> { lengths.map(length => word("a".repeat(length))) }

test "a needed word goes where the spare ones can fill the rest" {
  var rng = random.new(each(0..10))
  expect rooms_left([8, 9], of_lengths([6, 5]), of_lengths([2, 3, 3]), edit rng) == [3, 3]
  expect rooms_left([9, 4], of_lengths([9]), of_lengths([4, 9]), edit rng) == [0, 4]
  expect rooms_left([9, 4], [], of_lengths([4, 9]), edit rng) == [4, 9]
}

type Length = Int where 1 <= it <= 6
type PieceSize = Int where 1 <= it <= 12

test "pieces can't hold the needed words exactly when every way to deal them overflows" (
  lengths: [Length; 5],
  sizes: [PieceSize; 3],
) {
  var fits = false
  for deal in 0..3.pow(5) {
    var loads = [0; 3]
    for at, length in lengths { loads[deal / 3.pow(at) % 3] += length }
    if [0, 1, 2].all(piece => loads[piece] <= sizes[piece]) { fits = true }
  }

  expect cannot_hold(sizes.map(size => Size(size)), of_lengths(lengths.map(length => Int(length))))
    == not fits
}
