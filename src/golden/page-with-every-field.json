{"heights":{"2027-01-01T10:00:00Z":0.00,"2027-01-01T11:00:00Z":1.30,"2027-01-01T12:00:00Z":2.50,"2027-01-01T13:00:00Z":1.50,"2027-01-01T14:00:00Z":1.50},"outdated":[{"at":"2027-01-01T13:00:00Z","height":1.20,"reason":"height_changed","belonged_at":"2027-01-01T13:00:00Z"}],"last_upload":{"computed_at":"2027-01-01T00:00:00.000Z","revision":2,"hours":[{"at":"2027-01-01T10:00:00Z","height":0.00,"swells":[]},{"at":"2027-01-01T11:00:00Z","height":1.00,"swells":[{"name":"a","arrives":"2027-01-01T11:00:00Z","direction":180,"period":10.00,"height":1.00}]},{"at":"2027-01-01T12:00:00Z","height":2.00,"swells":[{"name":"a","arrives":"2027-01-01T11:00:00Z","direction":180,"period":10.00,"height":2.00}]},{"at":"2027-01-01T13:00:00Z","height":1.50,"swells":[{"name":"a","arrives":"2027-01-01T11:00:00Z","direction":180,"period":10.00,"height":1.50}]},{"at":"2027-01-01T14:00:00Z","height":1.50,"swells":[{"name":"a","arrives":"2027-01-01T11:00:00Z","direction":180,"period":10.00,"height":1.50}]}],"corrections":[{"at":"2027-01-01T11:00:00Z","height":1.30,"made_for":{"at":"2027-01-01T11:00:00Z","height":1.00,"swells":[{"name":"a","arrives":"2027-01-01T11:00:00Z","direction":180,"period":10.00,"height":1.00}]},"anchor":{"computed_at":"2027-01-01T00:00:00.000Z","revision":1,"at":"2027-01-01T11:00:00Z"}},{"at":"2027-01-01T12:00:00Z","height":2.50,"made_for":{"at":"2027-01-01T11:00:00Z","height":2.00,"swells":[{"name":"a","arrives":"2027-01-01T10:00:00Z","direction":180,"period":10.00,"height":2.00}]},"anchor":{"computed_at":"2027-01-01T00:00:00.000Z","at":"2027-01-01T11:00:00Z"}}],"ended":[{"at":"2027-01-01T13:00:00Z","height":1.40,"reason":"hour_passed","belonged_at":"2027-01-01T14:00:00Z","ended_by":"2027-01-01T00:00:00.000Z"}],"outlines":[[{"computed_at":"2027-01-01T00:00:00.000Z","name":"a","direction":180,"period":10.00},{"start":"2027-01-01T10:00:00Z","hours":5,"direction":180,"period":10.00,"runs_from":"2027-01-01T10:00:00Z","heights":[1.00,2.00,1.00,1.00]}],[{"computed_at":"2027-01-01T00:00:00.000Z","revision":1,"name":"a","direction":180,"period":10.00},{"start":"2027-01-01T10:00:00Z","hours":5,"direction":180,"period":10.00,"runs_from":"2027-01-01T11:00:00Z","heights":[1.00,2.00,1.00,1.50]}]]}}