// Decides which segments are old enough to be merged and folded.
import time { Date }
import ./dates { Range, all_time }
import ./folding { can_judge }
import ./manifest { Manifest, SegmentEntry }
import ./threshold { Threshold }

type Period = month | year

const year_threshold = Threshold { per_million: 1000 }

// A period's segments become one, `days` after its last day. `compact` runs the stages in this
// order. Years come before old months, so that no month is folded alone just before it joins a year
// whose other builds should have a say.
pub table Stage | period: Period | days: Int | below: Threshold? {
  past_month    | :month         | 1         | none
  old_year      | :year          | 365       | year_threshold
  old_month     | :month         | 90        | Threshold { per_million: 100 }
}

fn Stage.period_of(self, date: Date) -> Range {
  match @period {
    :month => dates.month_of(date)
    :year => dates.year_of(date)
  }
}

// Returns the date from which ages are counted, or none for an empty store. Folding is for good, so
// neither a wrong clock nor a mistyped build date can age the store by itself.
pub fn present(manifest: Manifest, today: Date) -> Date? {
  claim if result is some(now) {
    now <= today and manifest.builds_in(all_time).any(build => now <= build.date)
  }

  newest = (try manifest.builds_in(all_time).last()).date
  if newest < today { newest } else { today }
}

// Whether the period with this build in it ended long enough ago.
fn Stage.is_due(self, build: Date, now: Date) -> Bool {
  // No build is touched before it has reached the stage's age itself.
  claim if result { time.days_between(build, now) >= @days }

  time.days_between(@period_of(build).last, now) >= @days
}

// A coarse segment has a build that was folded by hand, above any threshold that `compact` uses.
// Whatever was merged with it could never be folded by age.
fn is_coarse(segment: SegmentEntry) -> Bool {
  claim result == any build in segment.builds {
    build.folded_below is some(below) and below.per_million > 1000
  }

  not segment.builds.all(build => can_judge(build.folded_below, year_threshold))
}

// Groups the segments that are due by their period, with the coarse ones apart. A segment is as
// young as its newest build.
pub fn Stage.groups(self, manifest: Manifest, now: Date) -> List<List<SegmentEntry>> {
  // No segment that could be folded at 0.1% is put with one that would prevent that.
  claim every group in result {
    every a in group {
      every b in group { is_coarse(a) == is_coarse(b) }
    }
  }

  due = manifest.segments.filter(segment => @is_due(segment.dates().last, now))
  by_key = due.group_by(segment => (@period_of(segment.dates().last).first, is_coarse(segment)))
  prove every entry in by_key.entry_list() {
    every segment in entry.value { is_coarse(segment) == entry.key.1 }
  }

  by_key.values()
}
