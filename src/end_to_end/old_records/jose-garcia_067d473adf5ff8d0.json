{"name":"José García","attempts":[{"test_number":0,"passage":{"file":"bag.txt","fingerprint":"7c875728155b2b645d11f0f5fb278424a30c862cc16f3761c4c9aad2b40e6178"},"level":"A1","shown_at":"2027-01-07T20:33:31.065741Z","answers":[{"gap":{"position":5,"stem":"w","word":"was","alternatives":[]},"typed":""},{"gap":{"position":7,"stem":"a","word":"and","alternatives":[]},"typed":""},{"gap":{"position":9,"stem":"a","word":"and","alternatives":[]},"typed":""},{"gap":{"position":11,"stem":"pass","word":"passport","alternatives":[]},"typed":""},{"gap":{"position":13,"stem":"ins","word":"inside","alternatives":[]},"typed":""}]}],"finished_tests":1,"last_handed_in":0}