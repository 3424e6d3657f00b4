// In the third dispute, the rival tries to take back what he has conceded.
import ../rules/clauses { Point }
import ../rules/disputes { Dispute }
import ../rules/recipes { say }
import ./stock { gladly, never_ever, supposedly }

const bell = Point { kind: :promise, gist: "will give up the bell", subject: "the bell" }
const ringing = Point { kind: :admission, gist: "woke you on purpose", subject: "waking you" }
const voice = Point { kind: :compliment, gist: "envies your voice", subject: "your voice" }

const resign = Point { kind: :promise, gist: "will resign", subject: "resigning" }
const statue = Point { kind: :promise, gist: "will put up a statue of you", subject: "the statue" }
const egg = Point { kind: :admission, gist: "once laid an egg", subject: "the egg" }
const worms = Point { kind: :admission, gist: "is afraid of worms", subject: "the worms" }

pub const dispute = Dispute {
  complaints: [
    "He rings that bell under my window every midnight",
    "Judge, I have not slept since spring",
    "I voted for the duck, and the ringing began",
  ],
  demands: [bell, ringing, voice],
  arguments: [
    say("I shall relinquish my bell", :concedes(bell))
      .twist(:refuses, ["over my roasted body", "when hens grow teeth"]),
    say("By official decree you may have the bell", :concedes(bell))
      .flourish(gladly)
      .twist(:refuses, never_ever),
    say("I deliberately woke you", :concedes(ringing)).twist(:denies, supposedly),
    say("Out of pure spite I woke you", :concedes(ringing))
      .flourish(["at midnight", "every night"])
      .twist(:denies, [", claims the opposition", ", say my enemies"]),
    say("I have always envied your voice", :concedes(voice))
      .twist(:insults, ["for its rustiness", "whenever it is silent"]),
    say("I wish I had your voice", :concedes(voice))
      .twist(:insults, ["in a locked box", "under arrest"]),
  ],
  digressions: [
    say("I shall resign", :concedes(resign)).twist(:insults, ["myself to your stupidity"]),
    say("I shall build you a statue", :concedes(statue)).twist(:refuses, never_ever),
    say("I once laid an egg", :concedes(egg)).twist(:accuses, ["timer down, and you pocketed it"]),
    say("I secretly dread worms", :concedes(worms))
      .twist(:insults, ["mistaking your neck for their mother"]),
  ],
  blusters: [
    say("You are a public nuisance", :insults).flourish(["on stilts", "in a shawl"]),
    say("My weathervane has more sense than you", :insults),
  ],
  accusations: [
    say("The one who drew whiskers on my portrait was you", :accuses),
    say("For three years running you have dodged the puddle tax", :accuses),
    say("The footprints in my wet cement were yours", :accuses),
  ],
  plan: :fixed([
    :argue, :retract, :digress, :argue, :accuse, :bluster, :digress, :retract,
    :argue, :argue, :argue, :accuse, :argue,
  ]),
}

pub const appeal = Dispute {
  ..dispute,
  arguments: dispute.arguments + [
    say("I will never surrender the bell", :refuses)
      .twist(:concedes(bell), ["to anyone but you"])
      .twist(:refuses, [", pending an endless inquiry", ", subject to my own veto"]),
    say("I pledge to give up the bell", :concedes(bell))
      .twist(:refuses, ["pepper", "at my own funeral"]),
    say("I did not wake you", :denies)
      .twist(:concedes(ringing), ["by accident", "by mistake"])
      .twist(:denies, ["or on purpose", ", or indeed at all"]),
    say("Waking you was my policy", :concedes(ringing))
      .twist(:denies, ["in a forged manifesto", ", alleges the duck"]),
    say("Your voice makes me sick", :insults)
      .twist(:concedes(voice), ["with envy", "with jealousy"])
      .twist(:insults, ["of those who live abroad", "of earless creatures"]),
    say("I covet your voice", :concedes(voice))
      .twist(:insults, ["as a burglar alarm", "for dispersing crowds"]),
  ],
  plan: :answered(drops: 9),
}
