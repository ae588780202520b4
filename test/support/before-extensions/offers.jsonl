[]
[{"id":"0668a13e1342e8c51a8a94c6c2eb772d","request_id":"0668a13e12ae78883f3edf5e4d4b0cd2","picture":"Fog","client":"bo","is_own":false,"is_exclusive":true,"scopes":[{"territories":["france"],"uses":["book_covers"],"period":{"first":20970,"last":21274}},{"territories":["germany"],"uses":["book_covers"],"period":{"first":20909,"last":21274}}],"fee":{"amount":900.00,"currency":"eur"},"deadline":20878,"message":"","made_at":"2027-03-01T09:00:00.737Z","standing":"lapsed"},{"id":"0668b55beacde0ed8767a41af302a1d3","request_id":"0668a13e12ae78883f3edf5e4d4b0cd2","picture":"Fog","client":"bo","is_own":false,"is_exclusive":true,"scopes":[{"territories":["france"],"uses":["book_covers"],"period":{"first":20970,"last":21274}},{"territories":["germany"],"uses":["book_covers"],"period":{"first":20909,"last":21274}}],"fee":{"amount":1000.00,"currency":"eur"},"deadline":20885,"message":"","made_at":"2027-03-02T09:00:00.748Z","standing":"retracted","ended_at":"2027-03-02T09:00:00.757Z"},{"id":"0668b55beb1c004dbf77b8d715b59735","request_id":"0668a13e12ae78883f3edf5e4d4b0cd2","picture":"Fog","client":"bo","is_own":false,"is_exclusive":true,"scopes":[{"territories":["france"],"uses":["book_covers"],"period":{"first":20970,"last":21274}},{"territories":["germany"],"uses":["book_covers"],"period":{"first":20909,"last":21274}}],"fee":{"amount":1100.00,"currency":"eur"},"deadline":20885,"message":"","made_at":"2027-03-02T09:00:00.768Z","standing":"turned_down","ended_at":"2027-03-02T09:00:00.776Z"},{"id":"0668b55beb66385fccb10809e0ea22c8","request_id":"0668a13e12ae78883f3edf5e4d4b0cd2","picture":"Fog","client":"bo","is_own":false,"is_exclusive":true,"scopes":[{"territories":["france"],"uses":["book_covers"],"period":{"first":20970,"last":21274}},{"territories":["germany"],"uses":["book_covers"],"period":{"first":20909,"last":21274}}],"fee":{"amount":1250.50,"currency":"eur"},"deadline":20885,"message":"One year first.","made_at":"2027-03-02T09:00:00.787Z","standing":"open"}]
[{"id":"0668a13e12f8b0bd22cc4f4390c0c9b0","request_id":"0668a13e12cdb8a3f5a1e7ab3acef9b9","picture":"Fog","client":"cy","is_own":false,"is_exclusive":false,"scopes":[{"territories":["japan"],"uses":["editorial"],"period":{"first":20878,"last":20908}}],"fee":{"amount":80.00,"currency":"usd"},"deadline":20887,"message":"","made_at":"2027-03-01T09:00:00.718Z","standing":"accepted","ended_at":"2027-03-01T09:00:00.725Z"}]
[{"id":"0668b55bebb840528e129f2818add731","request_id":"0668b55beb89607bc4918ff480c3d4e0","picture":"Fog","client":"bo","is_own":false,"is_exclusive":true,"scopes":[{"territories":["japan"],"uses":["book_covers"],"period":{"first":20909,"last":20938}}],"fee":{"amount":1250.50,"currency":"eur"},"deadline":20885,"message":"","made_at":"2027-03-02T09:00:00.808Z","standing":"declined","ended_at":"2027-03-02T09:00:00.819Z"}]
[{"id":"0668b55bec354052ae387297f9b62a93","request_id":"0668b55bec02788faa75777506571f2e","picture":"Fog","client":"bo","is_own":false,"is_exclusive":true,"scopes":[{"territories":["japan"],"uses":["book_covers"],"period":{"first":20909,"last":20938}}],"fee":{"amount":1250.50,"currency":"eur"},"deadline":20885,"message":"","made_at":"2027-03-02T09:00:00.840Z","standing":"withdrawn","ended_at":"2027-03-02T09:00:00.849Z"}]
