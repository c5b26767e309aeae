// Checks that `compact` does all that's due and no more, whatever was merged or folded by hand.
import system { FakeDisk }
import ./fixtures { date_of, sealed, threshold_of }
import ./manifest { Manifest }

with Fs, Disk, FileInfo, FileControl = FakeDisk.new()

// By the last of these, there are nights of each age that `compact` knows.
const night_dates: [Str; 10] = [
  "2014-01-01", "2014-01-15", "2014-01-31", "2014-06-01", "2014-06-02", "2015-06-01", "2015-06-02",
  "2015-12-01", "2015-12-02", "2016-01-01",
]

table HandFold | text: Str {
  below_months | "0.005%"
  below_years  | "0.05%"
  as_years     | "0.1%"
  just_above   | "0.1001%"
  far_above    | "1%"
}

type Action = fold(HandFold) | merge_with_night_before | compact
data Night { order: u8, actions: List<Action> where it.size <= 2 }

test "compact ages each kind of segment by itself" (nights: [Night; 10]) {
  set_time_limit(120s)
  store.create("db")
  for index in List.filled_by(10, at => at).sorted_by(at => nights[at].order) {
    profile = sealed(night_dates[index], "a 99945\nb 50\nc 5")
    store.change("db", (edit open) => _ = open.put(profile))
    date = date_of(night_dates[index])
    both_nights = Range { first: date_of(night_dates[max(index - 1, 0)]), last: date }
    for action in nights[index].actions {
      match action {
        :fold(hand) => _ = fold("db", dates.day(date), threshold_of(hand.text)) catch Refusal(_) {}
        :merge_with_night_before => _ = merge("db", both_nights) catch Refusal(_) {}
        :compact => expect_full_compact()
      }
    }
  }

  expect_full_compact()
}

fn expect_full_compact() {
  before = copy store.open("db").manifest
  _ = compact("db", date_of("2020-01-01"))
  after = copy store.open("db").manifest
  expect compact("db", date_of("2020-01-01")) == "nothing to do\n"

  builds = before.builds_in(dates.all_time)
  now = builds[builds.size - 1].date
  for build in builds {
    source = segment_of(before, build.date)
    mates = builds.filter(other => belong_together(source, segment_of(before, other.date), now))
    expect segment_of(after, build.date).builds.map(mate => mate.date)
      == mates.map(mate => mate.date)

    last = source.dates().last
    expected = if age(dates.year_of(last), now) >= 365 and not has_fold_above(source.builds, 1000) {
      some(threshold_of("0.1%"))
    } else if age(dates.month_of(last), now) >= 90 and not has_fold_above(mates, 100) {
      some(threshold_of("0.01%"))
    } else {
      build.folded_below
    }

    expect after.builds_in(dates.day(build.date))[0].folded_below == expected
  }
}

fn belong_together(a: SegmentEntry, b: SegmentEntry, now: Date) -> Bool {
  month = dates.month_of(a.dates().last)
  year = dates.year_of(a.dates().last)
  is_due = (month.has(b.dates().last) and age(month, now) >= 1)
    or (year.has(b.dates().last) and age(year, now) >= 365)
  a == b or (is_due and has_fold_above(a.builds, 1000) == has_fold_above(b.builds, 1000))
}

fn has_fold_above(builds: [manifest.BuildEntry], per_million: Int) -> Bool {
  builds.any(build => build.folded_below is some(below) and below.per_million > per_million)
}

fn age(period: Range, now: Date) -> Int { time.days_between(period.last, now) }

fn segment_of(listing: Manifest, date: Date) -> SegmentEntry {
  listing.segments_in(dates.day(date))[0]
}
