promise | will give up the bell | the bell
  I shall relinquish my bell
  I shall relinquish my bell when hens grow
  By official decree you may have the bell
  By official decree you may have the bell this very day
  By official decree you may have the bell this very day when the river runs
  By official decree you may have the bell this very day when turnips grow
  By official decree you may have the bell with my blessing
  By official decree you may have the bell with my blessing when the river runs
  By official decree you may have the bell with my blessing when turnips grow
  By official decree you may have the bell with great pleasure
  By official decree you may have the bell with great pleasure when the river runs
  By official decree you may have the bell with great pleasure when turnips grow

admission | woke you on purpose | waking you
  I deliberately woke you
  Out of pure spite I woke you
  Out of pure spite I woke you at midnight
  Out of pure spite I woke you every night

compliment | envies your voice | your voice
  I have always envied your voice
  I wish I had your voice

promise | will resign | resigning
  I shall resign

promise | will put up a statue of you | the statue
  I shall build you a statue
  I shall build you a statue when the river runs
  I shall build you a statue when turnips grow

admission | once laid an egg | the egg
  I once laid an egg

admission | is afraid of worms | the worms
  I secretly dread worms

retracted promise | will give up the bell | the bell
  My foolish promise about the bell is hereby withdrawn

retracted admission | woke you on purpose | waking you
  What I told the judge about waking you was a lie

retracted compliment | envies your voice | your voice
  My kind words about your voice were a mistake

accusation
  I once laid an egg timer down, and you pocketed it
  The one who drew whiskers on my portrait was you
  For three years running you have dodged the puddle tax
  The footprints in my wet cement were yours

refusal
  I shall relinquish my bell over my roasted body
  I shall relinquish my bell when hens grow teeth
  By official decree you may have the bell this very day when the river runs dry
  By official decree you may have the bell this very day when turnips grow feathers
  By official decree you may have the bell this very day if the moon lays an egg
  By official decree you may have the bell this very day when fish wear boots
  By official decree you may have the bell this very day after the mountain takes a bow
  By official decree you may have the bell with my blessing when the river runs dry
  By official decree you may have the bell with my blessing when turnips grow feathers
  By official decree you may have the bell with my blessing if the moon lays an egg
  By official decree you may have the bell with my blessing when fish wear boots
  By official decree you may have the bell with my blessing after the mountain takes a bow
  By official decree you may have the bell with great pleasure when the river runs dry
  By official decree you may have the bell with great pleasure when turnips grow feathers
  By official decree you may have the bell with great pleasure if the moon lays an egg
  By official decree you may have the bell with great pleasure when fish wear boots
  By official decree you may have the bell with great pleasure after the mountain takes a bow
  I shall build you a statue when the river runs dry
  I shall build you a statue when turnips grow feathers
  I shall build you a statue if the moon lays an egg
  I shall build you a statue when fish wear boots
  I shall build you a statue after the mountain takes a bow

denial
  I deliberately woke you in your feverish dreams
  I deliberately woke you, according to liars
  I deliberately woke you, says nobody
  I deliberately woke you in some fairy tale
  Out of pure spite I woke you at midnight, claims the opposition
  Out of pure spite I woke you at midnight, say my enemies
  Out of pure spite I woke you every night, claims the opposition
  Out of pure spite I woke you every night, say my enemies

insult
  I have always envied your voice for its rustiness
  I have always envied your voice whenever it is silent
  I wish I had your voice in a locked box
  I wish I had your voice under arrest
  I shall resign myself to your stupidity
  I secretly dread worms mistaking your neck for their mother
  You are a public nuisance
  You are a public nuisance on stilts
  You are a public nuisance in a shawl
  My weathervane has more sense than you
