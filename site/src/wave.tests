fn outline_of(offset: fn(Int) -> Int) -> Outline {
  var outline = [0; weight_count]
  for weight in 0..weight_count { outline[weight] = offset(weight) }

  outline
}

test "a straight arm is silent, even if it leans" {
  expect of(outline_of(_ => 0)) == silence
  expect of(outline_of(weight => (weight + 1) * 70_000)) == silence
}

test "the wave is the outline, read down the arm and then back up" {
  wave = of(outline_of(weight => match weight {
    10 => half_volume
    30 => -half_volume
    else => 0
  }))

  expect wave[10] == 0.5 and wave[30] == -0.5 and wave.count(level => level != 0.0) == 2
  expect loudness(wave) == 0.5
  expect [0, 11, 31, 48, 65, 85, 96, 107].map(step => level_at(wave, step))
    == [0.0, 0.5, -0.5, 0.0, 0.5, -0.5, 0.0, 0.5]
}

test "any bend makes a sound, which is under full volume" (offsets: [i32; 48]) {
  outline = outline_of(weight => offsets[weight])
  wave = of(outline)
  expect loudness(wave) < 1.0
  expect (wave == silence) == bends_of(outline).all(bend => bend == 0)
}
