promise | will return the moon | the moon
  You cannot have the moon until teatime
  You cannot have the moon until six
  I shall put the moon back

admission | fished in your pond | your pond
  I never fish in your pond without a picnic
  I never fish in your pond without a napkin
  I cast my net in your pond

admission | took a bite of the moon | the bite
  The bites in the moon are not mine alone
  I nibbled the moon

compliment | finds you clever | your wits
  You are hopeless at being stupid
  You are hopeless at being dim
  You have a brilliant mind

refusal
  You cannot have the moon
  You cannot have the moon until teatime on doomsday
  You cannot have the moon until teatime on my deathbed
  You cannot have the moon until six on doomsday
  You cannot have the moon until six on my deathbed
  I shall put the moon back in my bucket
  I shall put the moon back on my menu

denial
  I never fish in your pond
  I never fish in your pond without a picnic or with one
  I never fish in your pond without a napkin or with one
  I cast my net in your pond about as often as I floss
  I cast my net in your pond in a sea shanty
  The bites in the moon are not mine
  The bites in the moon are not mine alone, or even partly
  The bites in the moon are not mine alone or in company
  I nibbled the moon from a birthday cake
  I nibbled the moon in a nursery rhyme

insult
  You are hopeless
  You are hopeless at being stupid quietly
  You are hopeless at being stupid in moderation
  You are hopeless at being dim quietly
  You are hopeless at being dim in moderation
  You have a brilliant mind for a decoy
  You have a brilliant mind, and its owner wants it back
