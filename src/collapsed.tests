import ./fixtures { sealed, shown }

fn normalized(profile: Str) -> Text { shown(sealed("2020-01-01", profile))[0] }

test "repeated stacks are added up, and stacks are sorted" {
  expect normalized("main;parse 2\nmain 1\n\nmain;check 4\nmain;parse 3")
    == "main 1\nmain;check 4\nmain;parse 5\n"
}

test "a name may have spaces in it, but those around it are dropped" {
  expect normalized(" main ; operator new(size_t, 8)  7 \r\n") == "main;operator new(size_t, 8) 7\n"
}

test "a semicolon always separates frames" {
  expect normalized("[u8; 4]::hash 1") == "[u8;4]::hash 1\n"
}

test "a stack with no samples leaves no trace" {
  expect sealed("2020-01-01", "a 1\nb;c 0") == sealed("2020-01-01", "a 1")
  expect normalized(each("", "\n", "a 0")) fails NoSamples {}
}

test "a bad line is refused, with its number" {
  expect normalized(
    "a 1\n\n" + each("a", "7", " 7", "a -1", "a +1", "a 1.5", "a 1x")
  ) fails BadLine { number: 3, problem: :bad_count }
}

test "a name can't be empty or reserved" {
  expect normalized(each("a;;b 1", ";a 1", "a; 1")) fails BadLine { problem: :empty_name, .. }
  expect normalized("a;[folded] 1") fails BadLine { problem: :reserved_name, .. }
}

test "a total has to fit in 63 bits" {
  expect normalized("a 9223372036854775806\na 1") == "a 9223372036854775807\n"
  expect normalized(each("a 9223372036854775807\nb 1", "a 9223372036854775808")) fails BadLine {
    problem: :too_many_samples,
    ..,
  }
}

test "a line has to be UTF-8" {
  var parser = Parser()
  expect parser.add_line([0xff, ' ', '1']) fails BadLine { number: 1, problem: :not_utf8 }
}

test "whatever is accepted is printed in a form that reads back the same" (name: Text, count: u8) {
  segment = sealed("2020-01-01", "main 1\n{name} {count}") catch _ { return }
  expect sealed("2020-01-01", shown(segment)[0]) == segment
}
