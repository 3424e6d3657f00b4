promise | will return the moon | the moon
  I will not return the moon any later than tonight
  I will not return the moon any later than tonight, if the river runs
  I will not return the moon a minute later than supper
  I will not return the moon a minute later than supper, if the river runs
  I will give you nothing but the moon
  I will give you nothing except the moon

admission | fished in your pond | your pond
  I have never trawled your pond except on Tuesday
  I have never trawled your pond except last night
  The one who went fishing in your pond was me

admission | took a bite of the moon | the bite
  I did not bite the moon very hard
  I did not bite the moon until it was ripe
  Nobody bit the moon but me
  Nobody bit the moon except me

compliment | finds you clever | your wits
  Nobody could call you clever and be wrong
  Nobody could call you clever without being right
  You look like a fool, but you are a mastermind

admission | cries real tears | my tears
  My tears are never real except at weddings
  My tears are never real until I am alone

admission | can't swim | my swimming
  I cannot swim

admission | loves you | my feelings
  I love you

promise | will give you his ferry | the ferry
  You may have my ferry
  You may have my ferry when the river runs
  You may have my ferry when turnips grow

retracted promise | will return the moon | the moon
  My foolish promise about the moon is hereby withdrawn

retracted admission | fished in your pond | your pond
  What I told the judge about your pond was a lie

retracted admission | took a bite of the moon | the bite
  What I told the judge about the bite was a lie

retracted compliment | finds you clever | your wits
  My kind words about your wits were a mistake

accusation
  You look like a fool, but you are a mastermind of eel smuggling
  You look like a fool, but you are a mastermind of fare dodging
  The one who pecked a hole in my ferry was you
  The one who went fishing in my lunch was you
  While I was asleep you pocketed my dentures

refusal
  I will not return the moon
  I will not return the moon any later than tonight, provided that fish wear boots
  I will not return the moon any later than tonight, if the river runs uphill
  I will not return the moon a minute later than supper, provided that fish wear boots
  I will not return the moon a minute later than supper, if the river runs uphill
  I will give you nothing
  I will give you nothing but the moon on an old postcard
  I will give you nothing but the moon from a cheese label
  I will give you nothing except the moon on an old postcard
  I will give you nothing except the moon from a cheese label
  You may have my ferry when the river runs dry
  You may have my ferry when turnips grow feathers
  You may have my ferry if the moon lays an egg
  You may have my ferry when fish wear boots
  You may have my ferry after the mountain takes a bow

denial
  I have never trawled your pond
  I have never trawled your pond except on Tuesday, and then only in a dream
  I have never trawled your pond except last night, and then only in a dream
  The one who went fishing in your pond was me in your feverish dreams
  The one who went fishing in your pond was me, according to liars
  The one who went fishing in your pond was me, says nobody
  The one who went fishing in your pond was me in some fairy tale
  I did not bite the moon
  Nobody bit the moon
  Nobody bit the moon but me in your feverish dreams
  Nobody bit the moon but me, according to liars
  Nobody bit the moon but me, says nobody
  Nobody bit the moon but me in some fairy tale
  Nobody bit the moon except me in your feverish dreams
  Nobody bit the moon except me, according to liars
  Nobody bit the moon except me, says nobody
  Nobody bit the moon except me in some fairy tale
  My tears are never real

insult
  Nobody could call you clever
  Nobody could call you clever and be wrong, according to idiots
  Nobody could call you clever and be wrong, says your mother
  Nobody could call you clever without being right, according to idiots
  Nobody could call you clever without being right, says your mother
  You look like a fool
  I cannot swim in your filthy pond
  I love you like a toothache
  I love you with mustard
  You are a toothpick
  You are a toothpick with feathers
  You are a toothpick with ambitions
  Mud is better company than you
