.fee, .offer-standing { margin-inline-end: .6rem }
.fee { white-space: nowrap }
.offer > p { margin-block: .6rem }
