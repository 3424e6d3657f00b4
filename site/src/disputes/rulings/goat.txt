promise | will give you the goat | the goat
  I will give you my goat
  I will give you my goat when the river runs
  I will give you my goat when turnips grow
  You shall have my goat
  You shall have my goat when the river runs
  You shall have my goat when turnips grow

admission | opened your gate | the gate
  I opened your gate
  The one who opened your gate was me

compliment | admires your cabbages | the cabbages
  Your cabbages are magnificent
  I have always admired your cabbages

admission | is a fool | my foolishness
  I am a fool

admission | is truly sorry | my apology
  I am truly sorry

compliment | thinks your legs are lovely | your legs
  You have lovely legs

promise | will dance at your birthday | the dancing
  At your birthday I will dance
  At your birthday I will dance when the river runs
  At your birthday I will dance when turnips grow

retracted promise | will give you the goat | the goat
  My foolish promise about the goat is hereby withdrawn

retracted admission | opened your gate | the gate
  What I told the judge about the gate was a lie

retracted compliment | admires your cabbages | the cabbages
  My kind words about the cabbages were a mistake

refusal
  I will give you my goat when the river runs dry
  I will give you my goat when turnips grow feathers
  I will give you my goat if the moon lays an egg
  I will give you my goat when fish wear boots
  I will give you my goat after the mountain takes a bow
  You shall have my goat when the river runs dry
  You shall have my goat when turnips grow feathers
  You shall have my goat if the moon lays an egg
  You shall have my goat when fish wear boots
  You shall have my goat after the mountain takes a bow
  At your birthday I will dance when the river runs dry
  At your birthday I will dance when turnips grow feathers
  At your birthday I will dance if the moon lays an egg
  At your birthday I will dance when fish wear boots
  At your birthday I will dance after the mountain takes a bow

denial
  I opened your gate in your feverish dreams
  I opened your gate, according to liars
  I opened your gate, says nobody
  I opened your gate in some fairy tale
  The one who opened your gate was me in your feverish dreams
  The one who opened your gate was me, according to liars
  The one who opened your gate was me, says nobody
  The one who opened your gate was me in some fairy tale

insult
  Your cabbages are magnificent at frightening children
  Your cabbages are magnificent slug hotels
  Your cabbages are magnificent as doorstops
  I have always admired your cabbages for their stench
  I have always admired your cabbages as a warning
  I am a fool for tolerating you
  I am a fool to befriend a heron
  I am truly sorry that you ever hatched
  I am truly sorry for your relatives
  You have lovely legs for a hat stand
  You have lovely legs for unblocking drains
  You are an umbrella
  You are an umbrella with opinions
  You are an umbrella with knees
  Your beak is longer than winter
