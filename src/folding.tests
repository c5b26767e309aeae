import ./fixtures { Level, Lines, Nights, merge, sealed, sealed_nights, shown, threshold_of }

test "a small branch's samples go to its parent, and its names are dropped" {
  segment = sealed("2020-01-01", "main 3\nmain;lex;peek 4\nmain;lint 5\nmain;parse 87\nexit 1")
  folded = fold(segment, threshold_of("10%"))
  expect shown(folded) == ["[folded] 1\nmain 3\nmain;[folded] 9\nmain;parse 87\n"]
  expect folded.tree.names == ["", "main", "parse"]
}

test "a branch that's heavy in one build stays exact in all of them" {
  nights = merge([sealed("2020-01-01", "a 99\nb 1"), sealed("2020-01-02", "a 90\nb 10")])
  expect shown(fold(nights, threshold_of("10%"))) == ["a 99\nb 1\n", "a 90\nb 10\n"]
}

test "samples that were folded earlier count toward their branch" {
  once = fold(sealed("2020-01-01", "a 80\nb;c 9\nb;d 9\nb;e 2"), threshold_of("10%"))
  expect shown(fold(once, threshold_of("20%"))) == ["a 80\nb;[folded] 20\n"]
  expect shown(fold(once, threshold_of("21%"))) == ["[folded] 20\na 80\n"]
}

test "a build that was folded at a higher threshold can't be judged" {
  expect can_judge(each(none, threshold_of("0.5%"), threshold_of("1%")), threshold_of("1%"))
  expect not can_judge(threshold_of("2%"), threshold_of("1%"))
}

// Works from the spec's words and the input's lines, with no tree.
fn is_small_every_night(nights: Nights, branch: [Text], level: Level) -> Bool {
  nights.all(lines => {
    inside = lines.filter(line => line.frames().first_items(branch.size) == branch)
    inside.sum(line => Int(line.samples)) * 1_000_000
      < lines.sum(line => Int(line.samples)) * level.threshold().per_million
  })
}

fn folded_by_hand(nights: Nights, lines: Lines, level: Level) -> List<Text> {
  var samples = Map<Text, Int>()
  for line in lines {
    frames = line.frames()
    var kept = List<Text>()
    for depth in 1..=frames.size {
      if is_small_every_night(nights, frames[..depth], level) {
        kept.push("[folded]")
        break
      }

      kept.push(frames[depth - 1])
    }

    samples.get_or_insert(kept.join(";"), 0) += line.samples
  }

  samples.map((stack, count) => "{stack} {count}").sorted()
}

test "folding matches a plain model" (nights: Nights, level: Level) {
  folded = fold(merge(sealed_nights(nights)), level.threshold())
  for index, text in shown(folded) {
    expect text.lines().sorted().join("\n")
      == folded_by_hand(nights, nights[index], level).join("\n")
  }
}

test "folding in two stages is the same as folding once" (nights: Nights, a: Level, b: Level) {
  segment = merge(sealed_nights(nights))
  thresholds = [a.threshold(), b.threshold()].sorted()
  expect fold(fold(segment, thresholds[0]), thresholds[1]) == fold(segment, thresholds[1])
}
