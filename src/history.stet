// Follows one function through a range's builds.
import time { Date }
import ./build { Total }
import ./estimate { Estimate }

// A period's name is the start of its dates.
pub table Period | name_size: Size {
  day            | 10
  month          | 7
  year           | 4
}

// The function's estimate in one build.
pub data Night { date: Date, total: Total, estimate: Estimate }

// The total and the estimate are sums over the period's builds.
pub data Row { period: Text, build_count: Int, total: i128, estimate: Estimate }

pub fn added_up(nights: [Night]) -> Estimate {
  Estimate {
    seen: nights.sum(night => night.estimate.seen),
    hidden: nights.sum(night => night.estimate.hidden),
  }
}

fn Period.name_for(self, date: Date) -> Text { Text(date.text().first_bytes(@name_size)) }

// Returns a row for each period that has builds. The nights are oldest first.
pub fn rows(nights: [Night], period: Period) -> List<Row> {
  nights.chunks_by(night => period.name_for(night.date)).map(run => Row {
    period: period.name_for(run[0].date),
    build_count: run.size,
    total: run.sum(night => i128(night.total)),
    estimate: added_up(run),
  })
}
