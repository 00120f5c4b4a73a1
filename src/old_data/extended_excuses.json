{"items":[{"id":"06647817e9fe419388a66cf75470f873","student":"06647817e9fa5d0db20cd8dea94182cb","from":"2026-09-08","through":"2026-09-11","reason":"A fever","status":"pending","sent_by":"06647817e9fa5923d9904920d6bf5e96","sent_at":"2027-01-07T10:13:40.328Z","extended_at":"2027-01-07T10:13:40.329Z","approved_through":"2026-09-08","decided_by":"clerk","decided_at":"2027-01-07T10:13:40.329Z"},{"id":"06647817ea02280363529eeb1c520d66","student":"06647817e9fa5d0db20cd8dea94182cb","from":"2026-09-14","through":"2026-09-15","reason":"A fever","status":"denied","sent_by":"06647817e9fa5923d9904920d6bf5e96","sent_at":"2027-01-07T10:13:40.329Z","extended_at":"2027-01-07T10:13:40.329Z","decided_by":"clerk","decided_at":"2027-01-07T10:13:40.329Z"}]}