/* An address is all that tells two people apart, so it wraps and is never cut short. */
li > div { overflow-wrap: anywhere }
small { display: block; white-space: normal }
