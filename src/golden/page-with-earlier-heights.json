{"heights":{"2027-03-01T10:00:00Z":4.20,"2027-03-01T11:00:00Z":4.20},"outdated":[],"last_upload":{"computed_at":"2027-01-01T00:00:00.000Z","hours":[{"at":"2027-03-01T10:00:00Z","height":4.20,"swells":[{"name":"a","arrives":"2027-03-01T10:00:00Z","direction":155,"period":15.00,"height":3.70}]},{"at":"2027-03-01T11:00:00Z","height":4.20,"swells":[{"name":"a","arrives":"2027-03-01T10:00:00Z","direction":155,"period":15.00,"height":3.70}]}],"corrections":[],"ended":[]}}
