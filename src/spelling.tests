// Ways of typing a name that count as one. refusals.tests has those that are refused.
import ./app { App }
import ./helpers { heir, world_of }
import ./screen_helpers { app_of, down, end, picker_rows, screen, type_into }
import ./story { Fact, Person }

test "an accent is the same however it was typed" {
  expect world_of(["scene 1-1-1, A\npresent Zo\u{eb}, Zoe\u{308}"]).cast.size == 1
}

test "a mark that looks like an apostrophe or a hyphen doesn't make a second person" {
  apostrophe = each("\u{2019}", "\u{2018}", "\u{2bc}")
  hyphen = each("\u{2010}", "\u{2011}", "\u{2013}")
  name = "T{apostrophe}Kal{hyphen}Ell"
  expect world_of(["scene 1-1-1, A\npresent {name}\nscene 1-1-2, B\npresent T'Kal-Ell"]).cast
    == [Person("T'Kal-Ell")]
}

test "curled apostrophes and look-alike hyphens stay as written in all but names" {
  text = "‘Mar\u{2011}Ell’\u{2013}T\u{2bc}Kal\u{2010}"
  world = world_of(["book {text}\nfact {text}, {text}\nscene 1-1-1, {text}"])
  expect world.scenes[0].book == text and world.scenes[0].title == text
  expect world.statements.get(Fact(text)) == text
}

test "a name is one character whether its apostrophe is curled or plain" {
  confession = heir + """
    scene 412-03-14, The confession
    present Oda, T'Kal
    witnessed heir by Oda
    told heir by Oda
    """
  feast = "scene 412-04-01, The queen’s feast\npresent T’Kal\nused heir by T'Kal"
  app = App.new(world_of(each([confession[..], feast], [feast, confession[..]])))
  timeline = type_into(app, []).text()
  expect timeline.contains("Every use has a source") and timeline.contains("The queen’s feast")
  expect picker_rows(app, "") == ["(everyone)", "Oda", "T'Kal"]
  expect picker_rows(app, "t’k") == ["T'Kal"]
  expect screen(app, [end, "\r"]).contains("Pip is the queen's son heard it from Oda on 412-03-14")
  chain = type_into(app, [end, "\r", "\r"]).text()
  expect chain.contains("● T'Kal heard it from Oda") and chain.contains("◆ Oda witnessed it")
}

test "a name is one character whichever hyphen it has, and another with none" {
  story = heir + """
    scene 412-03-14, The letter
    present Oda
    witnessed heir
    sent heir by Oda, to Mar\u{2011}Ell, arrives 412-03-20
    scene 412-03-18, Too soon
    present Mar\u{2013}Ell
    used heir by Mar-Ell
    scene 412-04-01, In time
    present Mar-Ell, MarEll
    used heir by Mar-Ell
    used heir by MarEll
    """
  app = App.new(world_of([story]))
  uses = screen(app, ["u"])
  expect uses.contains("2 uses with no source")
  expect uses.contains("412-03-18 Mar-Ell uses: Pip is the queen's son 412-04-01 MarEll uses")
  expect uses.contains("The letter from Oda to Mar-Ell doesn't arrive until 412-03-20.")
  expect type_into(app, ["u", down]).text().contains("MarEll never learns it")
  expect picker_rows(app, "") == ["(everyone)", "Mar-Ell", "MarEll", "Oda"]
}

test "a character that can't be seen doesn't make a second person" {
  name = each("Ma\u{ad}ren", "Maren\u{200b}", "\u{200e}Maren", "Ma\u{2060}ren", "\u{feff}Maren")
  expect world_of(["scene 1-1-1, A\npresent Maren\nscene 1-1-2, B\npresent {name}"]).cast
    == [Person("Maren")]
}

// Every invisible character, but for most of the tags and reserved codes at the end.
pub fn invisibles() -> List<Char> {
  List
    .filled_by(0xe0102, code => code)
    .filter_map(code => Char.of(u32(code)))
    .filter(c => unicode.is_default_ignorable(c))
}

test "no invisible character, anywhere in a name on any line, makes a second person" {
  line = each(
    "scene 1-1-2, B\npresent NAME",
    "scene 1-1-2, B\npresent Bo,NAME",
    "scene 1-1-2, B\nenters NAME",
    "witnessed heir by Bo, NAME",
    "told heir by NAME",
    "told heir by Bo, to NAME",
    "sent heir by NAME, to Bo, never arrives",
    "sent heir by Bo, to NAME, never arrives",
    "used heir by NAME",
    "leaves NAME",
  )
  name = "Old Tam"
  for unseen in invisibles() {
    for at in 0..=name.size {
      written = line.replace("NAME", "{name[..at]}{unseen}{name[at..]}")
      story = "fact heir, H\nscene 1-1-1, A\npresent Bo, {name}\n{written}"
      world = world_of([story]) catch mistake {
        expect at > 0 and name[at - 1] != ' '
        expect mistake.message.ends_with("at a.story:3: an invisible character is the difference")
        continue
      }

      expect world.cast == [Person("Bo"), Person(name)]
    }
  }
}

test "an invisible character that stands alone between two words leaves just one space" {
  for unseen in invisibles() {
    expect world_of(["scene 1-1-1, A\npresent Old {unseen} Tam {unseen}"]).cast
      == [Person("Old Tam")]
  }
}

test "an invisible character at the start of a word doesn't make a second person" {
  unseen = each("\u{200c}", "\u{200d}", "\u{fe0f}", "\u{34f}")
  story = """
    scene 412-03-10, The desk
    present Corvin
    witnessed heir
    sent heir by Corvin, to Old {unseen}Tam, arrives 412-03-12
    scene 412-03-20, The gate
    present {unseen}Corvin, Old Tam
    used heir by {unseen}Corvin
    used heir by Old Tam
    """
  expect screen(app_of(story), []).contains("Every use has a source")
  expect picker_rows(app_of(story), "") == ["(everyone)", "Corvin", "Old Tam"]
}

test "a joiner is kept, since it can be seen in Persian and in emoji" {
  title = each("نامه\u{200c}ها", "👩\u{200d}🌾")
  expect world_of(["scene 1-1-1, {title}"]).scenes[0].title == title
}

test "a name with a joiner in it is kept, and the picker finds it with or without" {
  name = "Cor\u{200c}vin"
  story = """
    scene 412-03-10, The desk
    present {name}
    witnessed heir
    scene 412-03-20, The gate
    present {name}
    used heir by {name}
    """
  app = app_of(story)
  expect app.known.world.cast == [Person(name)]
    and app.choices(each(name, "corvin")) == [Person(name)]
  expect screen(app_of(story), []).contains("Every use has a source")
}

test "a numbered name, and a title or a statement with a #, are shown as written" {
  story = heir + """
    fact cell, Cell # 9 is empty
    scene 412-03-14, Letter #2 # draft
    present Oda, Guard #2
    witnessed cell
    used cell by Guard #2
    """
  scene = type_into(App.new(world_of([story])), ["\r"]).text()
  expect scene.contains("Every use has a source") and scene.contains("Letter #2 # draft")
  expect scene.contains("Guard #2 uses: Cell # 9 is empty")
}
