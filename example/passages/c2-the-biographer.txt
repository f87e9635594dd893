Level: C2

Every biographer must sooner or later confront the silences in the archive. The temptation
is to paper over such lacunae with conjecture, couched in prose so assured that the unwary
reader mistakes surmise for fact. More scrupulous practitioners eschew this sleight of
hand, conceding that their quarry remains stubbornly elusive, however assiduously they
sift the detritus of a life.
