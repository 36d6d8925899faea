test share_out {
  550, [40, 25, 15, 10, 10] => [220, 138, 82, 55, 55]
  24, [60, 30, 0, 10]       => [15, 7, 0, 2]
  400, [0.5, 1.5]           => [100, 300]
  2, [0, 1, 1, 1]           => [0, 1, 1, 0]
  1, [0.001, 1_000_000_000] => [0, 1]
  0, [1, 2]                 => [0, 0]
}

// The ticket's words, a step at a time.
fn shared_by_hand(total: Total, mix: Mix) -> List<Int> {
  whole = i128(mix.sum(part => part.units))
  var numbers = mix.map(part => Int(i128(total) * i128(part.units) / whole))
  var remainders = mix.map(part => i128(total) * i128(part.units) % whole)
  while numbers.sum() < total {
    var largest = 0
    for row, remainder in remainders {
      if remainder > remainders[largest] { largest = row }
    }

    numbers[largest] += 1
    remainders[largest] = -1
  }

  numbers
}

test "any total is shared out by the largest remainders" (total: Total, mix: Mix) {
  expect share_out(total, mix) == shared_by_hand(total, mix)
}

test "every small order, and the largest, is shared out by the largest remainders" {
  parts: List<Part> = [0, 0.001, 1, 2, 3, 1_000_000_000]
  for total in List.filled_by(13, i => i) + [Int.max_value()] {
    for a in parts {
      for b in parts {
        for c in parts[1..] {
          expect share_out(total, [a, c, b]) == shared_by_hand(total, [a, c, b])
        }
      }
    }
  }
}
