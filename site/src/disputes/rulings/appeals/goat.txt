promise | will give you the goat | the goat
  Nobody gets my goat but you
  Nobody gets my goat except you
  The goat is yours

admission | opened your gate | the gate
  I never touched your gate until I opened it
  I never touched your gate before I opened it
  I unlatched your gate

compliment | admires your cabbages | the cabbages
  Your cabbages are nothing short of miraculous
  Your cabbages deserve a medal

accusation
  The one who taught my goat to swear was you
  The legs that my scarecrow eloped with were yours
  On the eve of the show you deflated my marrow

refusal
  Nobody gets my goat
  The goat is yours to admire from afar
  The goat is yours to dream about

denial
  I never touched your gate
  I never touched your gate until I opened it, or so the goat claims
  I never touched your gate until I opened it, says a lying sheep
  I never touched your gate before I opened it, or so the goat claims
  I never touched your gate before I opened it, says a lying sheep
  I unlatched your gate about as often as I bathe
  I unlatched your gate about as surely as pigs fly

insult
  Nobody gets my goat but you, you maddening bird
  Nobody gets my goat but you and your endless squawking
  Nobody gets my goat except you, you maddening bird
  Nobody gets my goat except you and your endless squawking
  Your cabbages are nothing
  Your cabbages are nothing short of miraculous at emptying a room
  Your cabbages are nothing short of miraculous at stunning wasps
  Your cabbages deserve a medal for cruelty to soup
  Your cabbages deserve a medal for ugliness
