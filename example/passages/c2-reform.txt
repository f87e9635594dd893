Level: C2

The reform was hailed at the time as a triumph of statesmanship. With hindsight, it looks
more like an expedient cobbled together to placate a recalcitrant faction whose grievances
had festered for decades. Its ostensibly egalitarian provisions were riddled with caveats,
and the incumbents, far from relinquishing their prerogatives, contrived to entrench them
behind a veneer of magnanimity.
