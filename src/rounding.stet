// Rounds exact shares to whole cents, without making or losing one. Decimal.split_by_weights gives
// the same answers, but doesn't claim who gets the odd cents.
import ../share/units { max_stops }
import ./chart { Stop }

// Each share is exactly `exact[stop] / divisor` cents. They're rounded down, and the odd cents go
// to the shares that lost the most by that, or in a tie to the earlier stop.
pub fn to_cents(exact: [Int; max_stops], divisor: Int) -> [Int; max_stops] {
  proved require divisor >= 1 and exact.sum() % divisor == 0
  proved require every stop: Stop { exact[stop] >= 0 }
  claim result.sum() * divisor == exact.sum()
  claim every stop: Stop {
    (result[stop] - 1) * divisor < exact[stop] < (result[stop] + 1) * divisor
  }

  claim every up: Stop {
    every down: Stop {
      if result[up] * divisor > exact[up] and result[down] * divisor <= exact[down] {
        exact[up] % divisor > exact[down] % divisor
          or (exact[up] % divisor == exact[down] % divisor and up < down)
      }
    }
  }

  var whole = [0; max_stops], lost = [0; max_stops]
  for stop in 0..max_stops {
    invariant every done in 0..stop {
      whole[done] == exact[done] / divisor and lost[done] == exact[done] % divisor
    }

    whole[stop] = exact[stop] / divisor
    lost[stop] = exact[stop] % divisor
  }

  prove whole.sum() * divisor + lost.sum() == exact.sum()
  prove lost.sum() == (exact.sum() / divisor - whole.sum()) * divisor
  count = lost.sum() / divisor
  prove lost.sum() == count * divisor
  prove 0 <= count < max_stops
  odd = odd_cents(lost, count)
  prove every stop: Stop { lost[stop] > 0 or odd[stop] == 0 } by { cases count }
  var cents = whole
  for stop in 0..max_stops {
    invariant every it: Stop {
      cents[it] == whole[it] + if it < stop { odd[it] } else { 0 }
    }

    cents[stop] += odd[stop]
  }

  cents
}

// Gives a cent to each of the `count` shares that lost the most.
fn odd_cents(lost: [Int; max_stops], count: Int) -> [Int; max_stops] {
  proved require 0 <= count <= max_stops
  claim result.sum() == count and every stop: Stop { 0 <= result[stop] <= 1 }
  claim every up: Stop {
    every down: Stop {
      if result[up] > result[down] { comes_first(lost, up, down) }
    }
  }

  var cents = [0; max_stops]
  for stop in 0..max_stops {
    var ahead = 0
    for other in 0..max_stops {
      if comes_first(lost, other, stop) { ahead += 1 }
    }

    if ahead < count { cents[stop] = 1 }
  }

  cents
}

fn comes_first(lost: [Int; max_stops], a: Stop, b: Stop) -> Bool {
  lost[a] > lost[b] or (lost[a] == lost[b] and a < b)
}
