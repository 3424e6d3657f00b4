// The first dispute has only one trick: cut in after the good part.
import ../rules/clauses { Point }
import ../rules/disputes { Dispute }
import ../rules/recipes { say }
import ./stock { never_ever, supposedly }

const goat = Point { kind: :promise, gist: "will give you the goat", subject: "the goat" }
const gate = Point { kind: :admission, gist: "opened your gate", subject: "the gate" }
const cabbages = Point { kind: :compliment, gist: "admires your cabbages", subject: "the cabbages" }

const fool = Point { kind: :admission, gist: "is a fool", subject: "my foolishness" }
const sorry = Point { kind: :admission, gist: "is truly sorry", subject: "my apology" }
const legs = Point { kind: :compliment, gist: "thinks your legs are lovely", subject: "your legs" }
const dance = Point { kind: :promise, gist: "will dance at your birthday", subject: "the dancing" }

pub const dispute = Dispute {
  complaints: [
    "Judge, his goat ate all my cabbages",
    "I had forty cabbages, and now he has a fat goat",
    "Somebody let a goat into my garden",
  ],
  demands: [goat, gate, cabbages],
  arguments: [
    say("I will give you my goat", :concedes(goat)).twist(:refuses, never_ever),
    say("You shall have my goat", :concedes(goat)).twist(:refuses, never_ever),
    say("I opened your gate", :concedes(gate)).twist(:denies, supposedly),
    say("The one who opened your gate was me", :concedes(gate)).twist(:denies, supposedly),
    say("Your cabbages are magnificent", :concedes(cabbages))
      .twist(:insults, ["at frightening children", "slug hotels", "as doorstops"]),
    say("I have always admired your cabbages", :concedes(cabbages))
      .twist(:insults, ["for their stench", "as a warning"]),
  ],
  digressions: [
    say("I am a fool", :concedes(fool))
      .twist(:insults, ["for tolerating you", "to befriend a heron"]),
    say("I am truly sorry", :concedes(sorry))
      .twist(:insults, ["that you ever hatched", "for your relatives"]),
    say("You have lovely legs", :concedes(legs))
      .twist(:insults, ["for a hat stand", "for unblocking drains"]),
    say("At your birthday I will dance", :concedes(dance)).twist(:refuses, never_ever),
  ],
  blusters: [
    say("You are an umbrella", :insults).flourish(["with opinions", "with knees"]),
    say("Your beak is longer than winter", :insults),
  ],
  plan: :fixed([
    :argue, :digress, :argue, :bluster, :digress, :argue, :argue, :argue, :argue, :argue,
  ]),
}

pub const appeal = Dispute {
  ..dispute,
  arguments: dispute.arguments + [
    say("Nobody gets my goat", :refuses)
      .twist(:concedes(goat), ["but you", "except you"])
      .twist(:insults, [", you maddening bird", "and your endless squawking"]),
    say("The goat is yours", :concedes(goat))
      .twist(:refuses, ["to admire from afar", "to dream about"]),
    say("I never touched your gate", :denies)
      .twist(:concedes(gate), ["until I opened it", "before I opened it"])
      .twist(:denies, [", or so the goat claims", ", says a lying sheep"]),
    say("I unlatched your gate", :concedes(gate))
      .twist(:denies, ["about as often as I bathe", "about as surely as pigs fly"]),
    say("Your cabbages are nothing", :insults)
      .twist(:concedes(cabbages), ["short of miraculous"])
      .twist(:insults, ["at emptying a room", "at stunning wasps"]),
    say("Your cabbages deserve a medal", :concedes(cabbages))
      .twist(:insults, ["for cruelty to soup", "for ugliness"]),
  ],
  accusations: [
    say("The one who taught my goat to swear was you", :accuses),
    say("The legs that my scarecrow eloped with were yours", :accuses),
    say("On the eve of the show you deflated my marrow", :accuses),
  ],
  plan: :answered(drops: 9),
}
