a promise whose condition was cut short, and still isn't true
  …if the moon lays

a sentence that concedes nothing
  I will give
  Your beak is longer
  …at frightening
  …for a hat
  I shall give back
  …at pocketing
  At the harvest fair you secretly swapped
  That hat belongs
  A wet sock has more
  A wet sock has more charm
  I deliberately woke
  Out of pure spite I woke
  I wish
  I shall build
  …timer
  …timer down
  For three years running you have dodged
  For three years running you have dodged the puddle
  …myself
  My weathervane has more
  My weathervane has more sense
  I will not return
  …any later
  …a minute later
  I have never trawled
  I did not bite
  Nobody bit
  Nobody could call
  Nobody could call you
  You look
  I love
  …from a cheese
  Mud is better
  Mud is better company
  …to admire
  …to dream
  …before
  …at stunning
  …for cruelty
  I shall send you
  …to run
  I would walk
  I would walk miles
  I will never surrender
  …to anyone
  I pledge to give up
  I did not wake
  …of those
  …of those who live
  …as a burglar
  I never fish
  I cast my net
  I nibbled

no sentence
  I will give you
  You
  I opened
  The one
  The one who opened
  The one who opened your gate
  Your cabbages
  I have always admired
  You have lovely
  At your birthday
  My foolish
  My foolish promise
  My foolish promise about the goat
  What I told
  What I told the judge
  What I told the judge about the gate
  My kind
  My kind words
  My kind words about the cabbages
  …when the river
  …when turnips
  …if the moon
  …when fish
  …when fish wear
  …after the mountain
  …after the mountain takes
  …in your feverish
  …according
  …says
  …in some
  …in some fairy
  …slug
  …for tolerating
  …to befriend
  …that you
  …for unblocking
  Your beak
  I shall give
  Naturally
  Naturally you
  …this
  …with great
  With these
  With these very paws
  With these very paws I chipped
  Very well
  Very well I chipped
  Your tea
  I have always adored
  My tail
  My foolish promise about the teapot
  What I told the judge about the lid
  My kind words about your tea
  …since it
  …or rather
  …or rather the tea
  …or rather the tea you
  The one who put
  The one who put a frog
  The one who put a frog in my bonnet
  The beak
  The beak that emptied
  The beak that emptied my fish
  The beak that emptied my fish pond
  At the harvest
  At the harvest fair
  At the harvest fair you
  While I was at chapel
  While I was at chapel you
  While I was at chapel you pocketed
  …of a different
  …of my own
  …for stripping
  That hat
  …with no
  A wet
  A wet sock
  I shall relinquish
  By official
  By official decree
  By official decree you
  Out
  Out of pure
  Out of pure spite
  …every
  I have always envied
  I shall build you
  I once
  I once laid
  I secretly dread
  My foolish promise about the bell
  What I told the judge about waking
  What I told the judge about waking you
  My kind words about your voice
  …timer down and you
  …timer down and you pocketed
  The one who drew
  The one who drew whiskers
  The one who drew whiskers on my portrait
  For three
  For three years
  For three years running
  For three years running you
  The footprints
  The footprints in my wet
  The footprints in my wet cement
  …over my roasted
  …when hens
  …claims
  …say
  …whenever it
  …in a locked
  …mistaking
  …mistaking your neck
  You are a public
  My weathervane
  …any
  …a minute
  …except last
  The one who went
  The one who went fishing
  The one who went fishing in your pond
  …until it
  Nobody
  You look like
  …but you
  My tears
  My foolish promise about the moon
  What I told the judge about your pond
  What I told the judge about the bite
  My kind words about your wits
  …of eel
  …of fare
  The one who pecked
  The one who pecked a hole
  The one who pecked a hole in my ferry
  The one who went fishing in my lunch
  While I was asleep
  While I was asleep you
  While I was asleep you pocketed
  …provided
  …provided that fish
  …provided that fish wear
  …if the river
  …on an old
  …and then
  …and then only
  …in your filthy
  …like
  Mud
  The one who taught
  The one who taught my goat
  The one who taught my goat to swear
  The legs
  The legs that my scarecrow
  The legs that my scarecrow eloped
  On the eve
  On the eve of the show
  On the eve of the show you
  On the eve of the show you deflated
  Nobody gets
  …you
  …you maddening
  …and your endless
  The goat
  I never touched
  …until I opened
  …or so
  …or so the goat
  …says a lying
  …before I opened
  I unlatched
  …about as often
  …about as surely
  …about as surely as pigs
  …short
  …at emptying
  Your cabbages deserve
  I shall keep
  …no
  I shall send
  I did not chip
  The chip
  The chip in the lid
  I cannot bear
  …onto
  …onto my good
  …into
  …into an innocent
  I would
  …pending
  …pending an endless
  …subject
  …subject to my own
  I pledge
  I pledge to give
  …at my own
  …or indeed
  Waking
  Waking you
  …in a forged
  …alleges
  Your voice
  Your voice makes
  Your voice makes me
  …of earless
  I covet
  …for dispersing
  I shall put
  I shall put the moon
  I cast
  …in a sea
  The bites
  The bites in the moon
  …or even
  …from a birthday
  …in a nursery
  You have a brilliant
  …and its owner
  …and its owner wants
  …and its owner wants it
