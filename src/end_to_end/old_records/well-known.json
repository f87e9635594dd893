{"name":"Ana","attempts":[{"test_number":0,"passage":{"file":"man.txt","fingerprint":"7fec8d5d78a4b9c301018133a9f37ed4b8708efdd61b2d12f82626db755fabaa","wording":"we met today a well known man came in"},"level":"A1","shown_at":"2027-01-08T00:03:27.806709Z","answers":[{"gap":{"position":4,"stem":"we","word":"well","alternatives":[]},"typed":"ll"},{"gap":{"position":6,"stem":"m","word":"man","alternatives":[]},"typed":"an"},{"gap":{"position":8,"stem":"i","word":"in","alternatives":[]},"typed":"n"}]}],"finished_tests":1,"last_handed_in":0}