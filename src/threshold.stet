// The share of a build's samples below which a branch is insignificant.
import ./build { Samples, Total }

const million = 1_000_000

type Percent = Decimal(4)  // Its unit is one part in a million.
type PerMillion = Int where 1 <= it <= million

pub data Threshold { per_million: PerMillion }

pub Threshold is Ordered

pub Threshold is Shown, FromText {
  misfit = "must be a percentage from 0.0001% to 100%, such as 0.1%"

  fn text(self) -> Text {
    "{Percent.units(@per_million).text().without_trailing_zeros()}%"
  }

  fn read(text: Str) -> Threshold? {
    percent = try Percent.read(try text.strip_suffix("%"))
    Threshold { per_million: try PerMillion.of(percent.units) }
  }
}

// A branch that's exactly at the threshold isn't below it.
pub spec fn is_below(samples: Int, threshold: Threshold, total: Int) -> Bool {
  samples * 1_000_000 < total * threshold.per_million
}

// Returns the most samples that a branch can have in a build and still be below the threshold.
pub fn Threshold.most_below(self, total: Total) -> Samples {
  claim every samples: Int { (samples <= result) == is_below(samples, self, total) }
  claim result < total

  Int((i128(total) * @per_million - 1) / million)
}

test "a threshold is written as a percentage" {
  expect Threshold.read("0.1%") == Threshold { per_million: 1000 }
  expect Threshold.read(each("0.1", "0%", "-1%", "100.1%", "0.00015%", "%")) is none
  text = each("0.0001%", "0.25%", "10%", "100%")
  expect Threshold.read(text)?.text() == text
}

test "a branch at the threshold isn't below it" {
  one_percent = Threshold { per_million: 10_000 }
  expect [1, 100, 101, 1000].map(total => one_percent.most_below(total)) == [0, 0, 1, 9]
  expect one_percent.most_below(Int.max_value()) == Int.max_value() / 100
}
