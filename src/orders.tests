import ./histories { history_of }

// Shows each sample as V if it's verified, U if it's unverified and X if it's contaminated.
fn judged(letters: Str) -> Text {
  var shown = ""
  for at, found in cleanliness(history_of(letters)) {
    shown.add(
      if letters[at] != 's' {
        "."
      } else {
        match found {
          :verified => "V"
          :unverified => "U"
          :contaminated => "X"
        }
      }
    )
  }

  shown
}

test "a failed blank reaches back to the previous clean one, and no further" {
  expect judged("scssfs") == "V.XX.U"
  expect judged("sfsc") == "X.V."
  expect judged("scf") == "V.."
}

test "with no clean blank before it, a failed one reaches the first sample" {
  expect judged("ssf") == "XX."
}

test "an unread or clogged blank shields nothing" { expect judged("scsbsksf") == "V.X.X.X." }

test "a sample isn't verified while its own blank is unread" {
  expect judged("sbsc") == "U.V."
  expect judged("sksc") == "V.V."
}

expect judged("") == ""
