{"name":"Jose Garcia","attempts":[{"test_number":0,"passage":{"file":"cat.txt","fingerprint":"c33d0b4a6a0f5cce41061ba2df2d51fcf89209131669d48a21736b429616912a"},"level":"A1","shown_at":"2027-01-07T20:33:31.071380Z","answers":[{"gap":{"position":5,"stem":"li","word":"likes","alternatives":[]},"typed":""},{"gap":{"position":7,"stem":"mi","word":"milk","alternatives":[]},"typed":""},{"gap":{"position":9,"stem":"sle","word":"sleeps","alternatives":[]},"typed":""},{"gap":{"position":11,"stem":"d","word":"day","alternatives":[]},"typed":""}]}],"finished_tests":1,"last_handed_in":0}