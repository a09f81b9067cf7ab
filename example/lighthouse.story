@title The Dark Lighthouse
@author Ann

The light on Gannet Rock has been out since dusk, and the mail boat is due at
midnight. You row across. A lantern hangs by the keeper's open door.

* Take the lantern
    @set lantern
    It is still warm.
* Call out first
    Something under the floor calls back.
    * Snatch up the lantern
        @set lantern
    * Keep your hands free
@rejoin

Inside, supper is laid for one. Stairs wind up to the lamp and down to the
cellar.

* Go down -> The Cellar
* Go up -> The Lamp

@include chapters/cellar.story
@include chapters/lamp.story
