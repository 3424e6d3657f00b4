promise | will return your teapot | the teapot
  I shall keep your teapot no longer
  I shall send you the teapot

admission | chipped the lid | the lid
  I did not chip the lid on purpose
  The chip in the lid is my work

compliment | loves your tea | your tea
  I cannot bear your tea to run out
  I would walk miles for your tea

refusal
  I shall keep your teapot
  I shall keep your teapot no longer than I live
  I shall keep your teapot no longer than a century
  I shall send you the teapot cozy
  I shall send you the teapot in spirit

denial
  I did not chip the lid
  I did not chip the lid on purpose or by accident
  I did not chip the lid on purpose or at all
  The chip in the lid is my work of fiction

insult
  I cannot bear your tea
  I cannot bear your tea to run out onto my good carpet
  I cannot bear your tea to run out into an innocent river
  I would walk miles for your tea to be abolished
  I would walk miles for your tea to be buried
