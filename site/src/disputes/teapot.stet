// The second dispute adds accusations, and compliments that turn into them.
import ../rules/clauses { Point }
import ../rules/disputes { Dispute }
import ../rules/recipes { say }
import ./stock { gladly, never_ever, supposedly }

const teapot = Point { kind: :promise, gist: "will return your teapot", subject: "the teapot" }
const lid = Point { kind: :admission, gist: "chipped the lid", subject: "the lid" }
const tea = Point { kind: :compliment, gist: "loves your tea", subject: "your tea" }

const tail = Point { kind: :admission, gist: "wears a false tail", subject: "my tail" }
const friend = Point { kind: :compliment, gist: "calls you her dearest", subject: "us" }
const pearls = Point { kind: :promise, gist: "will leave you her pearls", subject: "the pearls" }
const genius = Point { kind: :compliment, gist: "thinks you a genius", subject: "your genius" }

pub const dispute = Dispute {
  complaints: [
    "She borrowed my teapot eleven years ago",
    "Judge, I have been making tea in a boot",
    "That teapot was my grandmother's",
  ],
  demands: [teapot, lid, tea],
  arguments: [
    say("I shall give back your teapot", :concedes(teapot)).twist(:refuses, never_ever),
    say("Naturally you shall have your teapot", :concedes(teapot))
      .flourish(gladly)
      .twist(:refuses, never_ever),
    say("With these very paws I chipped the lid", :concedes(lid)).twist(:denies, supposedly),
    say("Very well, I chipped the lid", :concedes(lid))
      .twist(:denies, ["of a different teapot", "of my own piano"]),
    say("Your tea is simply divine", :concedes(tea))
      .twist(:insults, ["punishment", "for stripping paint"]),
    say("I have always adored your tea", :concedes(tea))
      .twist(:accuses, [", since it is really mine", ", or rather the tea you stole"]),
  ],
  digressions: [
    say("My tail is false", :concedes(tail)).twist(:denies, supposedly),
    say("You are my dearest", :concedes(friend))
      .flourish(["friend"])
      .flourish(["after all"])
      .twist(:insults, ["my fleas", "my enemies"]),
    say("You shall have my pearls", :concedes(pearls)).twist(:refuses, never_ever),
    say("You are a genius", :concedes(genius))
      .twist(:accuses, ["at pocketing my spoons", "at robbery"]),
  ],
  blusters: [
    say("That hat belongs on a scarecrow", :insults).flourish([", darling", "with no friends"]),
    say("A wet sock has more charm than you", :insults),
  ],
  accusations: [
    say("The one who put a frog in my bonnet was you", :accuses),
    say("The beak that emptied my fish pond was yours", :accuses),
    say("At the harvest fair you secretly swapped our pies", :accuses),
    say("While I was at chapel you pocketed my thimble", :accuses),
  ],
  plan: :fixed([
    :argue, :accuse, :digress, :argue, :bluster, :accuse, :digress,
    :argue, :argue, :argue, :accuse, :argue,
  ]),
}

pub const appeal = Dispute {
  ..dispute,
  arguments: dispute.arguments + [
    say("I shall keep your teapot", :refuses)
      .twist(:concedes(teapot), ["no longer"])
      .twist(:refuses, ["than I live", "than a century"]),
    say("I shall send you the teapot", :concedes(teapot)).twist(:refuses, ["cozy", "in spirit"]),
    say("I did not chip the lid", :denies)
      .twist(:concedes(lid), ["on purpose"])
      .twist(:denies, ["or by accident", "or at all"]),
    say("The chip in the lid is my work", :concedes(lid)).twist(:denies, ["of fiction"]),
    say("I cannot bear your tea", :insults)
      .twist(:concedes(tea), ["to run out"])
      .twist(:insults, ["onto my good carpet", "into an innocent river"]),
    say("I would walk miles for your tea", :concedes(tea))
      .twist(:insults, ["to be abolished", "to be buried"]),
  ],
  plan: :answered(drops: 9),
}
