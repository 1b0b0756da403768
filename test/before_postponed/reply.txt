{"id":"066484a5f77a80851b3d5d219372a578","status":"scheduled","flagged":false,"booked_by":"m066484a5f73fe8ac8bb0f680a336020c","size_bytes":300,"source":"set","destination":"lab","ready":"2027-03-01T10:00:00Z","deadline":"2027-03-01T10:01:40Z","flexible":false,"start":"2027-03-01T10:00:00Z","completion":"2027-03-01T10:00:30Z","backups_due":"2027-03-01T10:01:00Z","times_moved":0,"route":["fiber"],"steps":[{"from":"2027-03-01T10:00:00Z","until":"2027-03-01T10:00:30Z","bytes_per_second":10}],"blocked_by":[]}
