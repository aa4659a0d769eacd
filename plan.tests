// Takes a (cost, gain) for each buffer, and gives each its position as its id.
fn candidates_for(buffers: [(Size, Size)]) -> List<Candidate> {
  List.filled_by(buffers.size, at => {
    Candidate { id: BufferId(at), cost: buffers[at].0, gain: buffers[at].1 }
  })
}

fn chosen(buffers: [(Size, Size)], allowance: Size) -> List<Int> {
  choose(candidates_for(buffers), allowance).map(candidate => Int(candidate.id))
}

test "the best gain per byte goes first, and not the largest gain or the smallest cost" {
  expect chosen([(100, 900), (1, 2), (10, 500)], 110) == [2, 0]
  expect chosen([(100, 900), (1, 2), (10, 500)], 10) == [2]
}

test "a buffer that doesn't fit is passed over for a worse one that does" {
  expect chosen([(100, 900), (1, 2), (10, 500)], 109) == [2, 1]
}

test "an allowance that covers every buffer takes them all" {
  expect chosen([(100, 900), (1, 2), (10, 500)], 111).sorted() == [0, 1, 2]
}

test "a tie goes to the larger gain" { expect chosen([(1, 3), (2, 6)], 2) == [1] }

test "ratios that a float would confuse are told apart" {
  huge: Size = 1 << 55
  expect chosen([(huge + 1, huge + 2), (huge, huge + 1)], huge + 1) == [1]
}

test "no allowance, or no candidates, makes an empty plan" {
  expect chosen([(1, 9)], 0).is_empty() and chosen([], 9).is_empty()
}

test "costs that add up to more than an Int don't overflow" {
  huge: Size = 1 << 56
  expect chosen(List.filled(200, (huge, Size(1))), huge) == [0]
}

fn chosen_to_free(buffers: [(Size, Size)], excess: Size) -> List<Int> {
  choose_to_free(candidates_for(buffers), excess).map(candidate => Int(candidate.id))
}

test "to free a byte, every buffer that's at most half visible is taken, and no other" {
  expect chosen_to_free([(50, 50), (51, 50), (1, 99)], 1) == [2, 0]
}

test "fuller buffers are taken from the best on, and only until enough is freed" {
  buffers: List<(Size, Size)> = [(90, 10), (60, 40), (50, 50), (6, 4)]
  expect chosen_to_free(buffers, 50) == [2]
  expect chosen_to_free(buffers, each(51, 90)) == [2, 1]
  expect chosen_to_free(buffers, each(91, 94)) == [2, 1, 3]
  expect chosen_to_free(buffers, each(95, 104)) == [2, 1, 3, 0]
}
