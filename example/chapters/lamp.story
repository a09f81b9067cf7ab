@author Cy

# The Lamp
The great lamp is dry. Far out, a green light is creeping toward the reef.

* [if oil] Fill the lamp
    The beam swings out across the water, and the green light turns away.
    @end
* Ring the fog bell
    You ring until your palms bleed. At dawn the reef is empty, and you
    never learn if anyone heard.
    @end
