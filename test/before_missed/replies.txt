{"id":"0664836c364fc0650c03f7615439edc7","status":"scheduled","flagged":false,"booked_by":"m0664836c3601a096d7d9ffb9e4edf903","size_bytes":100,"source":"set","destination":"lab","ready":"2027-03-01T10:00:00Z","deadline":"2027-03-01T10:01:40Z","start":"2027-03-01T10:00:00Z","completion":"2027-03-01T10:00:10Z","backups_due":"2027-03-01T10:00:20Z","route":["fiber"],"steps":[{"from":"2027-03-01T10:00:00Z","until":"2027-03-01T10:00:10Z","bytes_per_second":10}],"blocked_by":[]}
{"id":"0664836c3653a8d3406b6b71c13fdc64","status":"scheduled","flagged":false,"booked_by":"m0664836c3601a096d7d9ffb9e4edf903","size_bytes":100,"source":"set","destination":"lab","ready":"2027-03-01T10:00:00Z","deadline":"2027-03-01T10:01:40Z","start":"2027-03-01T10:00:20Z","completion":"2027-03-01T10:00:30Z","backups_due":"2027-03-01T10:00:40Z","route":["fiber"],"steps":[{"from":"2027-03-01T10:00:20Z","until":"2027-03-01T10:00:30Z","bytes_per_second":10}],"blocked_by":[]}
