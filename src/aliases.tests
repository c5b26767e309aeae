import ./fixtures {
  Level, Nights, estimates_of, folded_without_figures, merge, sealed, sealed_nights, threshold_of,
}
import ./folding
import ./segment { Segment }

fn night(profile: Str) -> Segment { sealed("2020-01-01", profile) }

fn fold(segment: Segment) -> Segment { folding.fold(segment, threshold_of("10%")) }

test "a sample counts once, however many of the names it has" {
  unfolded = night("f 1\nf;g 2\ng;a;f;g 4\na;g 8\na 16\nfg 32")
  expect estimates_of(unfolded, each("f g", "g f", "f g f", "typo g f")) == "15+0"
}

test "a rename is exact after a fold, on the nights that have just one of the names" {
  renamed = fold(merge([
    night("a 40\nb 39\na;f 6\nb;f 6\nc 9"),
    sealed("2020-01-02", "a 40\nb 37\na;g 7\nb;g 7\nc 9"),
  ]))

  expect renamed.tree.function_count() == 2
  expect estimates_of(renamed, "f g") == "12+0 14+0"
}

test "names that call each other are exact if the stacks still show where they are" {
  expect estimates_of(fold(night("a 56\nf 10\nf;g 20\nf;g;a 5\nc 9")), "f g") == "35+0"

  // Here 5 of g's samples were folded, and could as well have been among c's.
  expect estimates_of(fold(night("a 56\nf 10\nf;g 20\nf;a;g 5\nc 9")), "f g") == "35+5"
}

test "folded calls that may or may not overlap have the same estimate either way" {
  calls = each("a;f;g 6\nb;f;g 6\nc 9\nd 9", "a;f 6\nb;f 6\nc;g 6\nd;g 6\ne 6")
  folded = fold(night("a 35\nb 35\n{calls}"))
  expect estimates_of(folded, "f") == "12+0" and estimates_of(folded, "g") == "12+0"
  expect estimates_of(folded, "f g") == "12+12"
}

test "one name's folded calls add to the other's unfolded samples" {
  expect estimates_of(fold(night("a 30\nb 29\na;f 6\nb;f 6\ng 20\nc 9")), "f g") == "32+0"

  // Here f could have been in the 5 samples that were folded into g.
  expect estimates_of(fold(night("a 30\nb 24\na;f 6\nb;f 6\ng 20\ng;c 5\nc 9")), "f g") == "32+5"
}

test "each tiny name may hide its own samples, up to all that were folded" {
  folded = fold(night("a 75\nf 9\ng 9\nh 7"))
  expect estimates_of(folded, each("f", "f f")) == "0+9"
  expect estimates_of(folded, each("f g", "f g f", "f typo")) == "0+18"
  expect estimates_of(folded, "f g h") == "0+25"
}

test "a build that was folded without figures may hide the names in any other folded sample" {
  earlier = folded_without_figures(night("a 50\nf 20\nf;c 5\ng 9\nc 9\nd 7"), threshold_of("10%"))
  expect estimates_of(earlier, "f g") == "25+25"
  expect estimates_of(folding.fold(earlier, threshold_of("11%")), "f g") == "25+25"
}

test "the names' counts may add up to more than 63 bits" {
  folded = fold(night("f;g;h {Int.max_value() - 1}\nc 1"))
  expect estimates_of(folded, "f g h c") == "{Int.max_value() - 1}+1"
}

// The samples that have each of the names, and those that have any of them.
data World { counts: List<Int>, with_any: Int }

// Tries every way in which a build's folded samples could have had the names.
fn possible_worlds(tree: Tree, build: Build, names: [Text]) -> List<World> {
  var worlds: List<World> = [World { counts: names.map(_ => 0), with_any: 0 }]
  for count in build.counts {
    frames = tree.frames(count.node)
    for sample in 0..count.own + count.folded {
      var next = Set<World>()
      for world in worlds {
        for lost in 0..if sample < count.own { 1 } else { 1 << names.size } {
          var grown = copy world
          for index, name in names {
            if frames.has(name) or ((lost >> index) & 1) == 1 { grown.counts[index] += 1 }
          }

          if grown.counts != world.counts { grown.with_any += 1 }
          _ = next.add(grown)
        }
      }

      worlds = next.keys()
    }
  }

  worlds
}

test "the range is the narrowest that the stacks and each name's figures allow" (
  nights: Nights,
  level: Level,
  is_first_folded_without_figures: Bool,
) {
  set_time_limit(120s)
  few_samples = nights.map(lines => {
    lines.first_items(6).map(line => fixtures.Line { ..line, samples: 1 + line.samples % 2 })
  })

  var segment = merge(sealed_nights(few_samples.map(lines => fixtures.Lines(lines))))
  if is_first_folded_without_figures {
    segment = folded_without_figures(segment, threshold_of("20%"))
  }

  if folding.can_judge(segment.builds[0].folded_below, level.threshold()) {
    segment = folding.fold(segment, level.threshold())
  }

  names = each("a b", "a b c", "c typo b").words().map(name => Text(name))
  aliases = Aliases(segment.tree, names)
  for build in segment.builds {
    var worlds = possible_worlds(segment.tree, build, names)
    for index, name in names {
      Estimate { seen, hidden } = Finder(segment.tree, name).estimate_in(build)
      worlds.retain(world => seen <= world.counts[index] <= seen + hidden)
    }

    possible = worlds.map(world => i128(world.with_any))
    estimate = aliases.estimate_in(build)
    expect possible.min() == estimate.seen and possible.max() == estimate.seen + estimate.hidden
  }
}
