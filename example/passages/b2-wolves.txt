Level: B2

Wolves were brought back to Yellowstone in 1995. In their absence, the deer population had
grown so rapidly that young trees rarely survived. Once the predators returned, the herds
altered their {behaviour|behavior} and avoided exposed valleys, which allowed the
vegetation to recover. Researchers still disagree about how much of the improvement can be
explained by the wolves alone.
