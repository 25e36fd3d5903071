# Building Clash Finder

Finds the pipes, beams and fixings in a building model that collide or stand too close.
