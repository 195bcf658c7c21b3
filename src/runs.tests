import ./samples

// Returns lines such as "mb 0..2".
fn found(sounds: [Text], rows: [Str]) -> List<Text> {
  runs = Finder.new(sounds).runs_among(samples.set_of(rows).words)
  runs.map(run => "{run.sound} {run.start}..{run.end}")
}

test "a run is any division of a sound, across gaps and whatever the tones" {
  expect found(["mbw"], ["- m[H] - b w -", "mb w - - - -"]) == ["mbw 1..5", "mbw 0..2"]
  expect found(["ŋg"], ["ŋ g", "ŋ g[H]"]) == ["ŋg 0..2"]
}

test "runs may overlap" {
  expect found(["aa", "aaa"], ["a a a"]) == ["aa 0..2", "aaa 0..3", "aa 1..3"]
}

test "a sound that's whole, or that ends inside another, isn't a run" {
  expect found(["mb"], ["mb -", "- mb", "m bw", "am b"]).is_empty()
}
