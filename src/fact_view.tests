import ./screen_helpers { app_of, aside_at_feast, down, end, escape, sample, screen, selection }

test "a fact is followed back from teller to teller, to its witness" {
  chain = screen(sample(), ["c", "ysolde\r", end, "\r", "\r"])
  expect chain.contains("How it reached Ysolde")
  expect chain.contains(
    "● Ysolde heard it from Corvin on 412-04-05 09:00 "
      + "┊ 412-04-05 09:00 Council of the tides ┊ The Salt Crown · a.story:24 "
      + "● Corvin read it in a letter from Maren that arrived on 412-04-02 "
      + "┊ 412-03-20 A letter by candlelight ┊ The Salt Crown · a.story:13 "
      + "● Maren heard it from Oda on 412-03-14 21:00 "
      + "┊ 412-03-14 21:00 The midwife's confession ┊ The Salt Crown · a.story:9 "
      + "◆ Oda witnessed it on 396-13-02 "
      + "396-13-02 The night of the wreck Low Water · b.story:6"
  )
}

test "someone who came in for the telling is traced through the whisper" {
  expect screen(app_of(aside_at_feast), [end, "\r", end, "\r"]).contains(
    "╮ ● Oda heard it from Ysolde on 412-03-28 ┊ 412-03-28 The feast ┊ a.story · a.story:8 "
      + "● Ysolde heard it in a whisper from Corvin on 412-03-28 "
      + "┊ 412-03-28 The feast ┊ a.story · a.story:5 "
      + "◆ Corvin witnessed it on 412-03-28 412-03-28 The feast a.story · a.story:4 ╰"
  )
}

test "a link opens its scene on the teller, and Esc retraces each step" {
  letter = ["c", "ysolde\r", end, "\r", "\r", down, "\r"]
  expect screen(sample(), letter).contains("What Maren knows on entering")
  expect selection(sample(), letter).starts_with("Maren writes to Corvin (arrives 412-04-02)")
  expect selection(sample(), ["c", "ysolde\r", end, "\r", "\r", down, "\r", escape])
    .contains("Corvin read it")
  expect screen(sample(), ["c", "ysolde\r", end, "\r", "\r", end, "\r"])
    .contains("What Oda knows on entering")
}

test "an event traces its speaker's source, and keeps the focus on the way back" {
  expect screen(sample(), [end, "\r", "\t", "\r"]).contains("How it reached Ysolde")
  expect selection(sample(), [end, "\r", "\t", down, "\r", escape]).starts_with("Pip uses")
  expect screen(sample(), ["c", "corvin\r", "\r", down, "\r"]).contains("Corvin has no source")
}

test "hearsay can be followed back to the scene where it began" {
  expect screen(sample(), ["u", end, "\r", "\r"]).contains("Brannoch has no source")
  expect selection(sample(), ["u", end, "\r", "\r", "\r"])
    .starts_with("NO SOURCE Ysolde says aloud")
}
