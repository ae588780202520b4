{
  "requests": [
    {"id": "06649c8965a64071b998764eae6bff9d", "picture_id": "06649c896583184247ffc9a3877627bb", "picture": "Fog", "client": "ann", "contact": "ann@example.com", "is_exclusive": true, "scope": {"territories": ["france"], "uses": ["book_covers"], "period": {"first": 57402, "last": 57493}}, "note": "", "made_at": "2027-01-09T05:42:23.080Z", "is_entered_for_client": false, "stage": "granted", "pieces": [{"scope": {"territories": ["france"], "uses": ["book_covers"], "period": {"first": 57402, "last": 57493}}, "status": "granted"}]},
    {"id": "06649c8965f46007a28e89f992515117", "picture_id": "06649c896583184247ffc9a3877627bb", "picture": "Fog", "client": "bo", "contact": "bo@example.com", "is_exclusive": true, "scope": {"territories": ["france", "germany"], "uses": ["book_covers"], "period": {"first": 57433, "last": 58528}}, "note": "A novel", "made_at": "2027-01-09T05:42:23.100Z", "is_entered_for_client": false, "stage": "partly_free", "pieces": [{"scope": {"territories": ["france"], "uses": ["book_covers"], "period": {"first": 57433, "last": 57493}}, "status": "clash"}, {"scope": {"territories": ["france"], "uses": ["book_covers"], "period": {"first": 57494, "last": 58528}}, "status": "available"}, {"scope": {"territories": ["germany"], "uses": ["book_covers"], "period": {"first": 57433, "last": 58528}}, "status": "available"}]}
  ],
  "licenses": [
    {"id": "06649c8965dcf0ce274f541f7d37925e", "request_id": "06649c8965a64071b998764eae6bff9d", "picture_id": "06649c896583184247ffc9a3877627bb", "picture": "Fog", "client": "ann", "is_exclusive": true, "scope": {"territories": ["france"], "uses": ["book_covers"], "period": {"first": 57402, "last": 57493}}, "in_force": {"territories": ["france"], "uses": ["book_covers"], "period": {"first": 57402, "last": 57493}}, "granted_at": "2027-01-09T05:42:23.094Z", "standing": "upcoming"}
  ]
}
