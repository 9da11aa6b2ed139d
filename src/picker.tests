// The list of characters, at the c key.
import ./app { App }
import ./helpers { world_of }
import ./screen_helpers { app_of, down, escape, picker_rows, sample, screen, type_into }

test "the picker takes arrows, a name in full, and Esc" {
  expect screen(sample(), ["c", down, down, "\r"]).contains("Scenes with Corvin")
  expect screen(sample(), ["c", "q\r"]).contains("Nobody has that name.")
  expect screen(sample(), ["c", "pip", escape]) == screen(sample(), [])
  app = App.new(world_of(["scene 1-1-1, A\npresent Aunt Eve, Eve"]))
  expect type_into(app, ["c", "eve\r"]).text().contains("Scenes with Eve")
}

test "the picker finds a name that's typed as a file may write it" {
  typed = each("old  tam", "Old\u{a0}Tam", "Old T\u{ad}am")
  expect screen(sample(), ["c", "{typed}\r"]).contains("Scenes with Old Tam")
}

test "the picker sorts without regard to case, and puts an accented initial after Z" {
  app = app_of("scene 412-03-10, 24:00 and after\npresent Zed, Éowyn, Faramir, Eowyn, Işık, IŞIK")
  expect app.known.world.scenes[0].title == "24:00 and after"
  expect picker_rows(app, "") == ["(everyone)", "Eowyn", "Faramir", "IŞIK", "Işık", "Zed", "Éowyn"]
}
