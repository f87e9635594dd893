{"name":"Ana","attempts":[{"test_number":0,"passage":{"file":"bag-v2.txt","fingerprint":"d620f14b910ef57cf2f05bd6422b0521373a99d1c3d9676c6ad2a2578fb82204"},"level":"A1","shown_at":"2027-01-07T20:26:38.619442Z","answers":[{"gap":{"position":5,"stem":"w","word":"was","alternatives":[]},"typed":"as"},{"gap":{"position":7,"stem":"a","word":"and","alternatives":[]},"typed":"nd"},{"gap":{"position":9,"stem":"a","word":"and","alternatives":[]},"typed":"nd"},{"gap":{"position":11,"stem":"pass","word":"passport","alternatives":[]},"typed":"book"},{"gap":{"position":13,"stem":"ins","word":"inside","alternatives":[]},"typed":"ide"}]},{"test_number":0,"passage":{"file":"bag.txt","fingerprint":"7c875728155b2b645d11f0f5fb278424a30c862cc16f3761c4c9aad2b40e6178"},"level":"A1","shown_at":"2027-01-07T20:26:38.621734Z","answers":[{"gap":{"position":5,"stem":"w","word":"was","alternatives":[]},"typed":"as"},{"gap":{"position":7,"stem":"a","word":"and","alternatives":[]},"typed":"nd"},{"gap":{"position":9,"stem":"a","word":"and","alternatives":[]},"typed":"nd"},{"gap":{"position":11,"stem":"pass","word":"passport","alternatives":[]},"typed":"port"},{"gap":{"position":13,"stem":"ins","word":"inside","alternatives":[]},"typed":"ide"}]}],"finished_tests":1,"last_handed_in":1}