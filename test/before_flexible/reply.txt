{"id":"066483e9f36dd06d7cbb3f45eb432526","status":"scheduled","flagged":false,"booked_by":"m066483e9d35ec8d4d59cfd943e6ac263","size_bytes":300,"source":"set","destination":"lab","ready":"2027-03-01T10:00:00Z","deadline":"2027-03-01T10:01:40Z","start":"2027-03-01T10:00:00Z","completion":"2027-03-01T10:00:30Z","backups_due":"2027-03-01T10:01:00Z","route":["fiber"],"steps":[{"from":"2027-03-01T10:00:00Z","until":"2027-03-01T10:00:30Z","bytes_per_second":10}],"blocked_by":[]}
