promise | will return your teapot | the teapot
  I shall give back your teapot
  I shall give back your teapot when the river runs
  I shall give back your teapot when turnips grow
  Naturally you shall have your teapot
  Naturally you shall have your teapot this very day
  Naturally you shall have your teapot this very day when the river runs
  Naturally you shall have your teapot this very day when turnips grow
  Naturally you shall have your teapot with my blessing
  Naturally you shall have your teapot with my blessing when the river runs
  Naturally you shall have your teapot with my blessing when turnips grow
  Naturally you shall have your teapot with great pleasure
  Naturally you shall have your teapot with great pleasure when the river runs
  Naturally you shall have your teapot with great pleasure when turnips grow

admission | chipped the lid | the lid
  With these very paws I chipped the lid
  Very well, I chipped the lid

compliment | loves your tea | your tea
  Your tea is simply divine
  I have always adored your tea

admission | wears a false tail | my tail
  My tail is false

compliment | calls you her dearest | us
  You are my dearest
  You are my dearest friend
  You are my dearest friend after all

promise | will leave you her pearls | the pearls
  You shall have my pearls
  You shall have my pearls when the river runs
  You shall have my pearls when turnips grow

compliment | thinks you a genius | your genius
  You are a genius

retracted promise | will return your teapot | the teapot
  My foolish promise about the teapot is hereby withdrawn

retracted admission | chipped the lid | the lid
  What I told the judge about the lid was a lie

retracted compliment | loves your tea | your tea
  My kind words about your tea were a mistake

accusation
  I have always adored your tea, since it is really mine
  I have always adored your tea, or rather the tea you stole
  You are a genius at pocketing my spoons
  You are a genius at robbery
  The one who put a frog in my bonnet was you
  The beak that emptied my fish pond was yours
  At the harvest fair you secretly swapped our pies
  While I was at chapel you pocketed my thimble

refusal
  I shall give back your teapot when the river runs dry
  I shall give back your teapot when turnips grow feathers
  I shall give back your teapot if the moon lays an egg
  I shall give back your teapot when fish wear boots
  I shall give back your teapot after the mountain takes a bow
  Naturally you shall have your teapot this very day when the river runs dry
  Naturally you shall have your teapot this very day when turnips grow feathers
  Naturally you shall have your teapot this very day if the moon lays an egg
  Naturally you shall have your teapot this very day when fish wear boots
  Naturally you shall have your teapot this very day after the mountain takes a bow
  Naturally you shall have your teapot with my blessing when the river runs dry
  Naturally you shall have your teapot with my blessing when turnips grow feathers
  Naturally you shall have your teapot with my blessing if the moon lays an egg
  Naturally you shall have your teapot with my blessing when fish wear boots
  Naturally you shall have your teapot with my blessing after the mountain takes a bow
  Naturally you shall have your teapot with great pleasure when the river runs dry
  Naturally you shall have your teapot with great pleasure when turnips grow feathers
  Naturally you shall have your teapot with great pleasure if the moon lays an egg
  Naturally you shall have your teapot with great pleasure when fish wear boots
  Naturally you shall have your teapot with great pleasure after the mountain takes a bow
  You shall have my pearls when the river runs dry
  You shall have my pearls when turnips grow feathers
  You shall have my pearls if the moon lays an egg
  You shall have my pearls when fish wear boots
  You shall have my pearls after the mountain takes a bow

denial
  With these very paws I chipped the lid in your feverish dreams
  With these very paws I chipped the lid, according to liars
  With these very paws I chipped the lid, says nobody
  With these very paws I chipped the lid in some fairy tale
  Very well, I chipped the lid of a different teapot
  Very well, I chipped the lid of my own piano
  My tail is false in your feverish dreams
  My tail is false, according to liars
  My tail is false, says nobody
  My tail is false in some fairy tale

insult
  Your tea is simply divine punishment
  Your tea is simply divine for stripping paint
  You are my dearest friend after all my fleas
  You are my dearest friend after all my enemies
  That hat belongs on a scarecrow
  That hat belongs on a scarecrow, darling
  That hat belongs on a scarecrow with no friends
  A wet sock has more charm than you
