Level: B1

Most of us do not get as much sleep as we need. Doctors believe that looking at a bright
screen late in the evening keeps the brain awake. People who are tired make more mistakes
and often forget what they have just {learned|learnt}. The best advice is to go to bed at
a regular time and to avoid drinking coffee after lunch.
