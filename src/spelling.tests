import ./app { App }
import ./helpers { heir, world_of }
import ./screen_helpers { app_of, down, end, picker_rows, screen, type_into }
import ./story { Person }

test "a name is one character whether its apostrophe is curled or plain" {
  confession = heir + """
    scene 412-03-14, The confession
    present Oda, T'Kal
    witnessed heir by Oda
    told heir by Oda
    """
  feast = "scene 412-04-01, The queen’s feast\npresent T’Kal\nused heir by T'Kal"
  app = App.new(world_of(each([confession[..], feast], [feast, confession[..]])))
  timeline = type_into(app, []).text()
  expect timeline.contains("Every use has a source") and timeline.contains("The queen’s feast")
  expect picker_rows(app, "") == ["(everyone)", "Oda", "T'Kal"]
  expect picker_rows(app, "t’k") == ["T'Kal"]
  expect screen(app, [end, "\r"]).contains("Pip is the queen's son heard it from Oda on 412-03-14")
  chain = type_into(app, [end, "\r", "\r"]).text()
  expect chain.contains("● T'Kal heard it from Oda") and chain.contains("◆ Oda witnessed it")
}

test "a name is one character whichever hyphen it has, and another with none" {
  story = heir + """
    scene 412-03-14, The letter
    present Oda
    witnessed heir
    sent heir by Oda, to Mar\u{2011}Ell, arrives 412-03-20
    scene 412-03-18, Too soon
    present Mar\u{2013}Ell
    used heir by Mar-Ell
    scene 412-04-01, In time
    present Mar-Ell, MarEll
    used heir by Mar-Ell
    used heir by MarEll
    """
  app = App.new(world_of([story]))
  uses = screen(app, ["u"])
  expect uses.contains("2 uses with no source")
  expect uses.contains("412-03-18 Mar-Ell uses: Pip is the queen's son 412-04-01 MarEll uses")
  expect uses.contains("The letter from Oda to Mar-Ell doesn't arrive until 412-03-20.")
  expect type_into(app, ["u", down]).text().contains("MarEll never learns it")
  expect picker_rows(app, "") == ["(everyone)", "Mar-Ell", "MarEll", "Oda"]
}

test "an invisible character at the start of a word doesn't make a second person" {
  unseen = each("\u{200c}", "\u{200d}", "\u{fe0f}", "\u{34f}")
  story = """
    scene 412-03-10, The desk
    present Corvin
    witnessed heir
    sent heir by Corvin, to Old {unseen}Tam, arrives 412-03-12
    scene 412-03-20, The gate
    present {unseen}Corvin, Old Tam
    used heir by {unseen}Corvin
    used heir by Old Tam
    """
  expect screen(app_of(story), []).contains("Every use has a source")
  expect picker_rows(app_of(story), "") == ["(everyone)", "Corvin", "Old Tam"]
}

test "a name with a joiner in it is kept, and the picker finds it with or without" {
  name = "Cor\u{200c}vin"
  story = """
    scene 412-03-10, The desk
    present {name}
    witnessed heir
    scene 412-03-20, The gate
    present {name}
    used heir by {name}
    """
  app = app_of(story)
  expect app.known.world.cast == [Person(name)]
    and app.choices(each(name, "corvin")) == [Person(name)]
  expect screen(app_of(story), []).contains("Every use has a source")
}

test "a numbered name, and a title or a statement with a #, are shown as written" {
  story = heir + """
    fact cell, Cell # 9 is empty
    scene 412-03-14, Letter #2 # draft
    present Oda, Guard #2
    witnessed cell
    used cell by Guard #2
    """
  scene = type_into(App.new(world_of([story])), ["\r"]).text()
  expect scene.contains("Every use has a source") and scene.contains("Letter #2 # draft")
  expect scene.contains("Guard #2 uses: Cell # 9 is empty")
}
