promise | will give up the bell | the bell
  I will never surrender the bell to anyone but you
  I pledge to give up the bell

admission | woke you on purpose | waking you
  I did not wake you by accident
  I did not wake you by mistake
  Waking you was my policy

compliment | envies your voice | your voice
  Your voice makes me sick with envy
  Your voice makes me sick with jealousy
  I covet your voice

refusal
  I will never surrender the bell
  I will never surrender the bell to anyone but you, pending an endless inquiry
  I will never surrender the bell to anyone but you, subject to my own veto
  I pledge to give up the bell pepper
  I pledge to give up the bell at my own funeral

denial
  I did not wake you
  I did not wake you by accident or on purpose
  I did not wake you by accident, or indeed at all
  I did not wake you by mistake or on purpose
  I did not wake you by mistake, or indeed at all
  Waking you was my policy in a forged manifesto
  Waking you was my policy, alleges the duck

insult
  Your voice makes me sick
  Your voice makes me sick with envy of those who live abroad
  Your voice makes me sick with envy of earless creatures
  Your voice makes me sick with jealousy of those who live abroad
  Your voice makes me sick with jealousy of earless creatures
  I covet your voice as a burglar alarm
  I covet your voice for dispersing crowds
