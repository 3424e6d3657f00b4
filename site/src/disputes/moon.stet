// In the last dispute, the good part often comes late, so a quick interruption spoils it.
import ../rules/clauses { Point }
import ../rules/disputes { Dispute }
import ../rules/recipes { say }
import ./stock { never_ever, supposedly }

const moon = Point { kind: :promise, gist: "will return the moon", subject: "the moon" }
const theft = Point { kind: :admission, gist: "fished in your pond", subject: "your pond" }
const bite = Point { kind: :admission, gist: "took a bite of the moon", subject: "the bite" }
const wits = Point { kind: :compliment, gist: "finds you clever", subject: "your wits" }

const tears = Point { kind: :admission, gist: "cries real tears", subject: "my tears" }
const swim = Point { kind: :admission, gist: "can't swim", subject: "my swimming" }
const love = Point { kind: :admission, gist: "loves you", subject: "my feelings" }
const ferry = Point { kind: :promise, gist: "will give you his ferry", subject: "the ferry" }

pub const dispute = Dispute {
  complaints: [
    "There was a moon in my pond, and now there is not",
    "Judge, ask him why his bucket glows",
    "It was a full moon when I last saw it",
  ],
  demands: [moon, theft, bite, wits],
  arguments: [
    say("I will not return the moon", :refuses)
      .twist(:concedes(moon), ["any later than tonight", "a minute later than supper"])
      .twist(:refuses, [", provided that fish wear boots", ", if the river runs uphill"]),
    say("I will give you nothing", :refuses)
      .twist(:concedes(moon), ["but the moon", "except the moon"])
      .twist(:refuses, ["on an old postcard", "from a cheese label"]),
    say("I have never trawled your pond", :denies)
      .twist(:concedes(theft), ["except on Tuesday", "except last night"])
      .twist(:denies, [", and then only in a dream"]),
    say("The one who went fishing in your pond was me", :concedes(theft))
      .twist(:denies, supposedly),
    say("I did not bite the moon", :denies)
      .twist(:concedes(bite), ["very hard", "until it was ripe"]),
    say("Nobody bit the moon", :denies)
      .twist(:concedes(bite), ["but me", "except me"])
      .twist(:denies, supposedly),
    say("Nobody could call you clever", :insults)
      .twist(:concedes(wits), ["and be wrong", "without being right"])
      .twist(:insults, [", according to idiots", ", says your mother"]),
    say("You look like a fool", :insults)
      .twist(:concedes(wits), [", but you are a mastermind"])
      .twist(:accuses, ["of eel smuggling", "of fare dodging"]),
  ],
  digressions: [
    say("My tears are never real", :denies)
      .twist(:concedes(tears), ["except at weddings", "until I am alone"]),
    say("I cannot swim", :concedes(swim)).twist(:insults, ["in your filthy pond"]),
    say("I love you", :concedes(love)).twist(:insults, ["like a toothache", "with mustard"]),
    say("You may have my ferry", :concedes(ferry)).twist(:refuses, never_ever),
  ],
  blusters: [
    say("You are a toothpick", :insults).flourish(["with feathers", "with ambitions"]),
    say("Mud is better company than you", :insults),
  ],
  accusations: [
    say("The one who pecked a hole in my ferry was you", :accuses),
    say("The one who went fishing in my lunch was you", :accuses),
    say("While I was asleep you pocketed my dentures", :accuses),
  ],
  plan: :fixed([
    :argue, :digress, :argue, :accuse, :bluster, :argue, :retract, :digress,
    :argue, :argue, :argue, :accuse, :argue,
  ]),
}

pub const appeal = Dispute {
  ..dispute,
  arguments: dispute.arguments + [
    say("You cannot have the moon", :refuses)
      .twist(:concedes(moon), ["until teatime", "until six"])
      .twist(:refuses, ["on doomsday", "on my deathbed"]),
    say("I shall put the moon back", :concedes(moon))
      .twist(:refuses, ["in my bucket", "on my menu"]),
    say("I never fish in your pond", :denies)
      .twist(:concedes(theft), ["without a picnic", "without a napkin"])
      .twist(:denies, ["or with one"]),
    say("I cast my net in your pond", :concedes(theft))
      .twist(:denies, ["about as often as I floss", "in a sea shanty"]),
    say("The bites in the moon are not mine", :denies)
      .twist(:concedes(bite), ["alone"])
      .twist(:denies, [", or even partly", "or in company"]),
    say("I nibbled the moon", :concedes(bite))
      .twist(:denies, ["from a birthday cake", "in a nursery rhyme"]),
    say("You are hopeless", :insults)
      .twist(:concedes(wits), ["at being stupid", "at being dim"])
      .twist(:insults, ["quietly", "in moderation"]),
    say("You have a brilliant mind", :concedes(wits))
      .twist(:insults, ["for a decoy", ", and its owner wants it back"]),
  ],
  plan: :answered(drops: 11),
}
