.fee, .offer-standing { margin-inline-end: .6rem }
.offer > p { margin-block: .6rem }
