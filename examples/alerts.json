[
  {"labels": {"alertname": "DiskFull", "service": "billing", "zone": "east", "host": "db-1"}},
  {"labels": {"alertname": "DiskFull", "service": "billing", "zone": "west", "host": "db-2"}},
  {"labels": {"alertname": "ReplicaLag", "service": "billing", "host": "db-3"}},
  {"labels": {"alertname": "HighLatency", "service": "billing", "zone": "west", "host": "web-1"}},
  {"labels": {"alertname": "HighLatency", "service": "site search", "zone": "west", "host": "web-2"}}
]
