@author Bo

# The Cellar
The steps are slick with weed.

[if lantern] Your light finds the keeper, pinned under a fallen shelf. You
heave it off him. "Never mind my leg," he says. "Take the oil."
[else] You can't see your own hands. Cold water closes round your ankles, and
your nerve goes. You climb, and keep climbing.

[if lantern] @set oil
-> The Lamp
