book The Salt Crown

fact heir, Pip is the drowned queen's son
fact poison, The regent's cup was poisoned
fact tunnel, A tunnel runs under the sea gate

scene 412-03-14 21:00, The midwife's confession
  present Oda, Maren
  told heir by Oda

scene 412-03-20, A letter by candlelight
  present Maren
  sent heir by Maren, to Corvin, arrives 412-04-02
  sent heir by Maren, to Old Tam, never arrives

scene 412-03-28, The regent's feast
  present Corvin, Ysolde, Maren, Pip
  witnessed poison by Ysolde
  # Maren's letter is still on the road.
  used heir by Corvin

scene 412-04-05 09:00, Council of the tides
  present Corvin, Ysolde
  told heir by Corvin
  told poison by Ysolde

scene 412-04-19, The crowning
  present Pip, Ysolde, Corvin, Maren
  told heir by Ysolde
  used tunnel by Pip
