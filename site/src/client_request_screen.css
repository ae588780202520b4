.client { --gap: .35rem }
