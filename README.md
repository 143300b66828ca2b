# runfinder
Finds the runs of equal answers along a list, while probing few of its items.
