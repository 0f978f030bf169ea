fn samples(notes: [Note], sector_count: Size) -> List<Int> {
  var all = List<Int>()
  for number in 0..sector_count {
    all.append(render(notes, number).load_le16s(bits => Int(i16.wrap(bits))))
  }

  all
}

test "a second of each note has as many cycles as its frequency" {
  (pitch, hertz) = each((9, 27), (48, 261), (57, 440), (93, 3520), (108, 8372))
  sound = samples([Note { pitch, start: 0, end: 22_050 }], 50)
  var cycles = 0
  for at in 1..sound.size { cycles += Int(sound[at - 1] < 0 and sound[at] >= 0) }
  expect (cycles - hertz).abs() <= 1
}

test "a note starts and stops on its own samples, without a click" {
  sound = samples([Note { pitch: 57, start: 500, end: 3000 }], 8)
  expect sound[..501].all(sample => sample == 0) and sound[2999..].all(sample => sample == 0)
  expect 0 < sound[501].abs() < 200 and 0 < sound[2998].abs() < 200
  expect sound.any(sample => sample > 15_000)
}

test "notes sound the same wherever the sectors divide them" {
  tune = [Note { pitch: 50, start: 0, end: 700 }, Note { pitch: 62, start: 700, end: 1200 }]
  delay = each(1, 182, 440)
  delayed = tune.map(note => Note { ..note, start: note.start + delay, end: note.end + delay })
  expect samples(delayed, 4)[delay..delay + 1200] == samples(tune, 4)[..1200]
}
