# Picture Rights

A photographer's licensing desk. Clients pick a picture and ask for territories, uses and dates, exclusively or shared. Each request is carved into the pieces that are free and those that clash with someone else's license. The photographer grants the free pieces or declines, and can end a license early, which frees its rights for the requests that are waiting.

    ADMIN_EMAIL=you@example.com ADMIN_PASSWORD=a-long-password stet run --watch

Open http://127.0.0.1:8081 and sign in with those, as the photographer. Anyone else can join as a client, with a mailed code, which `stet run` prints. She can share her role on the People screen, and either holder can then demote or disable the other. It needs Node 22.15 or later, and the tests need Chromium.

NOTES.md has the rules, and the questions that the brief left open.

## What's proved
`stet prove` shows these for every input. It takes the word of Stet's store for how rows are kept.

- **An exclusive license never overlaps another client's for the same picture.** No change to the saved data can make one, whatever screen it comes from. The server also checks this on every save.
- **A request's pieces make up exactly the request.** Each use, in each territory, on each day is in just one piece, and the pieces hold nothing else.
- **Each piece has the right status,** given the licenses and the date that the carving is handed. Finding a request's own earlier grants is only tested. A day that's still waiting clashes just when another client holds it and either side is exclusive. Otherwise it's available.
- **Only the photographer** changes a picture, or grants or ends a license.
- **A license can only get shorter.** It's never deleted, and never loses a day that has passed.
- **The functions that hand out licenses give a client only their own,** and a client can look inside only the requests that are saved under their id. What the replies make of those rows is only tested.

## What's only checked or tested
These are checked on every save, and tested:
- A license lies within an open request, has its client, picture and exclusivity, and doesn't begin in the past.
- A request is made by its client or the photographer, and after that can only be declined by her or withdrawn by them.
- No two pictures have the same title.

These are only tested, by `stet test`:
- **No reply tells a client who holds a clashing license.** A test gives the license to one client and then to another, and compares all that a third is sent. Nothing stops the photographer from naming someone in a message, though the page reminds her not to.
- A grant saves the pieces that she chose, and is refused if they've changed since she saw them.
- Grants that race, lost replies, crashes and restarts.
- Everything that the page shows, the previews and the mail.

The tables of requests and licenses are sent whole. With 2,000 requests and 2,500 licenses, the slowest query took 0.3 seconds.

## Where things are
- share/ is for both sides. Start with rights.stet, and then pieces.stet, which does the carving.
- src/ is the server. licensing.stet says what clashes, state.stet what's saved, rules.stet how it may change, and access.stet who may see it. ledger.stet writes the licenses.
- site/src/ is the page, with a file for each screen.

The page uses Stet's look, data_table, combobox, dialog, toasts, tooltips, uploads and icons. It leaves out three parts that might have fitted. Territories and uses are toggles and not a MultiSelect, so that all the choices are on show. The pieces, their map and the calendar are drawings and not a data_table, since there's nothing in them to sort or filter. Previews aren't zoomable, since they're kept small on purpose.

## Putting it online
For a hosting service, run `stet release --verify --target x86_64-linux-gnu` and then `stet deploy docker`, which adds a Dockerfile and out/backup. Ship everything in out/, and give it these settings. `stet doc DEPLOY BACKUPS` has the rest.
- HOST=0.0.0.0 serves other machines, and PORT is 8080 by default. HOSTS lists the names that people call it by, separated by commas, such as notes.example.com or a router's nas.lan or nas.fritz.box. The server refuses any other, apart from an address or a local name such as localhost.
- STET_BEHIND_PROXY=https says that a proxy in front of it handles TLS. With no proxy, as on a local network, set it to `none`. Passwords and cookies then travel unencrypted.
- DATA is the folder that it saves in, which has to be on a disk that lasts. After the first start, set DATA_THERE=1, so that it won't start empty if that disk is missing. Back it up with `out/backup --from FOLDER --to NEW_FOLDER`, and never with cp.
- ADMIN_EMAIL and ADMIN_PASSWORD add the photographer's account. Use an address that's yours, since its mail can reset the password. If no photographer can sign in, a new address adds another.
- SMTP is the mail relay's HOST:PORT, and SMTP_LOGIN is user:password@HOST if it needs a login. MAIL_FROM is the sender's address, and SITE_URL is where a mail's links lead.
