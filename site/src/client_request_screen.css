.client { --gap: .35rem }

/* Two clients may differ only in the end of an address. */
.choice { min-width: 0; white-space: normal; overflow-wrap: anywhere }
