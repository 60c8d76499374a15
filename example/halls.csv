hall,desks
Main Hall,6
Gym,4
