accusation
  The one who taught my goat to swear was you
  The legs that my scarecrow eloped with were yours
  On the eve of the show you deflated my marrow
