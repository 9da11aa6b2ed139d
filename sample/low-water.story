# Another author's book. It came out second, but begins before the first.
book Low Water

scene 396-13-02, The night of the wreck
  present Oda, Old Tam
  witnessed heir by Oda
  witnessed tunnel

scene 412-04-05, Gossip on the quay
  present Ysolde, Brannoch
  # This needs a time, to put it after that morning's council.
  told heir by Ysolde

scene 412-04-11, The smugglers' price
  present Brannoch, Old Tam, Pip
  told tunnel by Old Tam
  used heir by Old Tam
  used heir by Brannoch
