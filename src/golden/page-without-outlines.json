{"heights":{"2027-03-01T12:00:00Z":0.00,"2027-03-01T13:00:00Z":0.00,"2027-03-01T14:00:00Z":0.00,"2027-03-01T15:00:00Z":0.00,"2027-03-01T16:00:00Z":0.50,"2027-03-01T17:00:00Z":1.00,"2027-03-01T18:00:00Z":1.50,"2027-03-01T19:00:00Z":2.60,"2027-03-01T20:00:00Z":1.50,"2027-03-01T21:00:00Z":1.00,"2027-03-01T22:00:00Z":0.50,"2027-03-01T23:00:00Z":0.00,"2027-03-02T00:00:00Z":0.00,"2027-03-02T01:00:00Z":0.00},"outdated":[],"last_upload":{"computed_at":"2027-01-01T01:00:00.000Z","hours":[{"at":"2027-03-01T12:00:00Z","height":0.00,"swells":[]},{"at":"2027-03-01T13:00:00Z","height":0.00,"swells":[]},{"at":"2027-03-01T14:00:00Z","height":0.00,"swells":[]},{"at":"2027-03-01T15:00:00Z","height":0.00,"swells":[]},{"at":"2027-03-01T16:00:00Z","height":0.50,"swells":[{"name":"low","arrives":"2027-03-01T16:00:00Z","direction":180,"period":10.00,"height":0.50}]},{"at":"2027-03-01T17:00:00Z","height":1.00,"swells":[{"name":"low","arrives":"2027-03-01T16:00:00Z","direction":180,"period":10.00,"height":1.00}]},{"at":"2027-03-01T18:00:00Z","height":1.50,"swells":[{"name":"low","arrives":"2027-03-01T16:00:00Z","direction":180,"period":10.00,"height":1.50}]},{"at":"2027-03-01T19:00:00Z","height":2.00,"swells":[{"name":"low","arrives":"2027-03-01T16:00:00Z","direction":180,"period":10.00,"height":2.00}]},{"at":"2027-03-01T20:00:00Z","height":1.50,"swells":[{"name":"low","arrives":"2027-03-01T16:00:00Z","direction":180,"period":10.00,"height":1.50}]},{"at":"2027-03-01T21:00:00Z","height":1.00,"swells":[{"name":"low","arrives":"2027-03-01T16:00:00Z","direction":180,"period":10.00,"height":1.00}]},{"at":"2027-03-01T22:00:00Z","height":0.50,"swells":[{"name":"low","arrives":"2027-03-01T16:00:00Z","direction":180,"period":10.00,"height":0.50}]},{"at":"2027-03-01T23:00:00Z","height":0.00,"swells":[]},{"at":"2027-03-02T00:00:00Z","height":0.00,"swells":[]},{"at":"2027-03-02T01:00:00Z","height":0.00,"swells":[]}],"corrections":[{"at":"2027-03-01T19:00:00Z","height":2.60,"made_for":{"at":"2027-03-01T17:00:00Z","height":2.00,"swells":[{"name":"low","arrives":"2027-03-01T14:00:00Z","direction":180,"period":10.00,"height":2.00}]}}],"ended":[]}}