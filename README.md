# Picture Rights

A photographer's licensing desk. Clients pick a picture and ask for territories, uses and dates, exclusively or shared. Each request is carved into the pieces that are free and those that clash with someone else's license. The photographer grants the free pieces, declines, or offers them for a fee, which holds them until the client answers or the offer lapses. She can extend an offer, even up to 14 days after it has lapsed, if its rights are still free. She can end a license early, which frees its rights for the requests that are waiting.

    ADMIN_EMAIL=you@example.com ADMIN_PASSWORD=a-long-password stet run --watch

Open http://127.0.0.1:8081 and sign in with those, as the photographer. Anyone else can join as a client, with a mailed code, which `stet run` prints, and can browse the pictures until she approves them on the People screen. She can share her role there, and either holder can then demote or disable the other. It needs Node 22.15 or later, and the tests need Chromium.

NOTES.md has the rules, and the owner's answers to the questions that the brief left open.

## What's proved
`stet prove` shows these for every input. The proofs stop at the server's queries and mutations. They take Stet's word for how rows are kept, who is calling and what time it is, and they say nothing of a call that panics.

**The brief's three rules**
- **An exclusive license never overlaps another client's for the same picture.** No change to the saved data can make one, whatever screen it comes from. The server also checks this on every save. A new release checks the rows that it starts with, and that check is proved to mean the same as the rule.
- **A request's pieces make up exactly the request,** in every reply that has pieces, including the form's preview. Each use, in each territory, on each day is in just one piece, and the pieces hold nothing else. A day that's still waiting clashes just when another client's saved license or open offer holds it and either side is exclusive. Otherwise it's offered if this request's open offer holds it, and available if not. A listed request has the picture and exclusivity that were saved. The calendar's taken rights are just those that others hold exclusively, by a license or an open offer, from today on.
- **No reply tells a client who holds another license.** A client's replies depend only on the catalog, on their own name, approval, requests, offers and licenses, and on which rights they can't have from today on. So no reply shows who the holders are, how many there are, or what anyone else is waiting for or has been offered. One reply doesn't show whether a license was ended early, though a client who looks twice can see that rights were freed. This covers the reply or refusal of the nine queries that a client can call, and whether making or withdrawing a request, or accepting or turning down an offer, is refused, and why. It doesn't cover an export that's added later, until that's listed in src/privacy.stet.

**The three rules for offers**
- **A client can count on accepting an open offer.** While it's open, no change grants or offers anything that clashes with it from today on, or anything else from its request, and accepting it succeeds. That includes one which lapsed and was extended. That starts from data with no offers. It supposes that the client can sign in, the picture is saved, the disk works, and the server's date never goes back. If that does, an offer whose rights have gone since it lapsed is refused, and licenses still never overlap.
- **A client gets a license by their own act only by accepting their own open offer,** which can happen once. The new licenses hold just its rights that haven't passed, and have its fee. That no piece makes two licenses, and that the page shows the saved fee and rights, is only tested.
- **No reply tells a hold from a license.** Every other client gets the same replies, from the calls above, just before an offer is accepted and just after.

**Approval**
- **Someone who awaits approval learns nothing about any request, offer or license.** Their replies and refusals, from those same calls, are the same whatever requests, offers and licenses are saved. They can't make or preview a request, and a picture's page has a calendar for everyone but them.
- **Approving, disabling or enabling someone changes no request, offer or license,** and nor does giving a role. Disabling and enabling approve nobody.

**What each decision does**
- **A grant saves just the pieces that she chose,** each as one license, and changes no other row of the app's. It succeeds just when the pieces are as she saw them, she has chosen one or more that are available, and the request has no open offer.
- **An offer saves just her terms,** and the chosen rights that fall on the days she gave. It succeeds just when a grant of those pieces would, its client isn't disabled, and its deadline is from today to 60 days ahead and no later than the last day offered. An empty one is refused.
- **An extension only moves that offer's deadline later,** and saves the original one. It succeeds just when the offer is open or lapsed with a deadline at most 14 days ago, its client isn't disabled, the new deadline is later and within a new offer's limits, its request isn't closed and has no other open offer, and all its rights that haven't passed are still held for it or available. On the same suppositions as for accepting, those last conditions never stop an open offer. The wording of each refusal is only tested.
- **Retracting or turning down an offer only ends that offer.** She can retract one, and its client can turn it down, just while it's open.
- **Ending a license frees just its later days.** A waiting request's clash is lifted just where it's on or after that day and no other license or open offer is in the way. Nothing else changes for any other request. A license that's as she saw it can be ended from any day between today and its last.
- **Making a request saves just the rights that were asked for.** It succeeds just when the client has an account and is approved, the caller may ask in their name, the picture isn't retired, the first day hasn't passed, and a client who asks for themselves is within their allowance.
- **Declining or withdrawing only closes that request, and ends its open offer.** Its client can withdraw one that's waiting, and she can decline one just when it's waiting and is as she saw it.

Where those say that a call succeeds, they suppose that the request's picture is saved, and leave out a failure of the disk.

**What no change can do,** including one that's added later. These are also checked on every save.
- Only the photographer changes a picture, grants outright, ends a license, makes, extends or retracts an offer, or names someone else.
- Whoever joins awaits approval from the change that saves their name. Only the photographer approves someone, and it's never taken back.
- A request is never added for someone who awaits approval, even by her.
- A license lies within an open request, has its client, picture and exclusivity, and doesn't begin in the past.
- A license can only get shorter. It's never deleted, never loses a day that has passed, and keeps its fee.
- An offer lies within an open request, and isn't made or extended to a disabled client. When it's made or extended, none of its days from today on clashes with a license or an open offer.
- An offer's rights, fee and message never change, its deadline only moves later, and it's never deleted. Apart from lapsing, it ends only once, while it's open, and can't be extended after that. Only its client accepts it or turns it down, and closing its request ends it.
- A request is made by its client or the photographer. What it asks for never changes, and it can only be declined by her or withdrawn by them, once.
- A client who has used up their allowance of 100 requests can't add one. How those are counted is only tested.

The code in site/src/ can't fail a run-time check, such as an index or a text's length, apart from two explicit panics in site/src/preview.stet.

## What's only checked or tested
These are checked at run time:
- No two pictures have the same title. The store's index refuses a second, and a test adds two at once. Which titles count as the same is only tested.
- A fee is from 0.00 to 9,999,999.99, in whole cents. Its type refuses any other as the call is read. Reading the fee that she types is only tested.
- A request is saved under its own client. No change can save one otherwise, and reading such a row panics.

These are only tested, by `stet test`:
- **That the running server keeps holders secret.** Tests play a scene twice, and compare all that a third client is sent by any route. They swap the holder of an exclusive license and of a shared one, an early ending for a license that runs out, two holders for one, a hold for the licenses that it becomes, one client's offer for another's on other terms, and an open offer for the same one extended. They also hide other clients' requests, and one checks that an open page is sent nothing about those. Two more do the same for someone who awaits approval, with a license and without it.
- **Which rows each list has,** such as the desk's, and the offers, licenses and rivals beside a request. That includes leaving out a disabled client's requests, and which of the desk's rows tell of a lapse. src/model.tests runs generated requests, decisions, offers, extensions, answers, stale screens, disabled clients, midnights and crashes against a plain list of rights, and compares the desk's requests and offers and both tables after each. At the end, and after some of the steps, it also compares the requests and offers beside each picture, request and license.
- That the day changes at midnight in UTC, and that a period includes both of its ends. The proofs build on those two definitions.
- Decisions that race, in a few orders each, lost replies, crashes and restarts.
- That the pieces which the page sends to be granted or offered are the ones that she left ticked.
- That an account from before there were approvals is approved, and that one which was disabled then is left out of her lists. test/upgrade.mjs starts on data that such a release saved.
- That data from before there were offers opens as it was, in test/upgrade_to_offers.mjs. So do offers from before there were extensions, in src/offer_upgrade.tests.
- Accounts, the count of those who await approval, everything that the page shows, the previews, and the mail and who gets it.

A reply takes longer when a picture has more licenses, by about a microsecond for each, so an approved client who times many could guess their number. Offers take time too, and the proofs say nothing of how much. And nothing stops the photographer from naming someone in a message, a note or a caption, though each box reminds her not to.

The desk and the tables are sent whole. With 2,000 ordinary requests and 2,500 licenses, the slowest query took 0.3 seconds. One client's 100 largest requests make the desk 7 MB and 0.2 seconds on a picture with 100 licenses, and 32 MB and 3 seconds on one with 600. test/flood.mjs checks that it still opens. A few dozen approved accounts together can stop it, until she disables them on the People screen, which still opens. The same script has 60 send 6,000 such requests. Once they're disabled, those add about 5 milliseconds to each of her screens. On the picture with 600 licenses, offering all 639 free pieces of the largest request took 0.03 seconds, extending that offer 0.02, and accepting it 0.2. The People screen is sent whole too, with everyone who has ever joined.

## Where things are
- share/ is for both sides. Start with rights.stet, and then pieces.stet, which does the carving. offering.stet and fees.stet say what an offer may be.
- src/ is the server. licensing.stet says what clashes, state.stet what's saved, rules.stet how it may change, and access.stet who may see it. ledger.stet writes the licenses and offers.
- For the proofs, src/statuses.stet says what each right's status should be, changes.stet what each decision does, and the end of access.stet all that a client may know. privacy.stet proves that last one of each reply, with lemmas from src/proofs/ and share/proofs/.
- site/src/ is the page, with a file for each screen.

The page uses Stet's look, data_table, combobox, dialog, toasts, tooltips, uploads and icons. It leaves out three parts that might have fitted. Territories and uses are toggles and not a MultiSelect, so that all the choices are on show. The pieces, their map, the calendar and the short lists of offers are drawings or lists and not a data_table, since there's nothing in them to sort or filter. Previews aren't zoomable, since they're kept small on purpose.

## Putting it online
For a hosting service, run `stet release --verify --target x86_64-linux-gnu` and then `stet deploy docker`, which adds a Dockerfile and out/backup. Ship everything in out/, and give it these settings. `stet doc DEPLOY BACKUPS` has the rest.
- HOST=0.0.0.0 serves other machines, and PORT is 8080 by default. HOSTS lists the names that people call it by, separated by commas, such as notes.example.com or a router's nas.lan or nas.fritz.box. The server refuses any other, apart from an address or a local name such as localhost.
- STET_BEHIND_PROXY=https says that a proxy in front of it handles TLS. With no proxy, as on a local network, set it to `none`. Passwords and cookies then travel unencrypted.
- DATA is the folder that it saves in, which has to be on a disk that lasts. After the first start, set DATA_THERE=1, so that it won't start empty if that disk is missing. Back it up with `out/backup --from FOLDER --to NEW_FOLDER`, and never with cp.
- ADMIN_EMAIL and ADMIN_PASSWORD add the photographer's account. Use an address that's yours, since its mail can reset the password. If no photographer can sign in, a new address adds another.
- SMTP is the mail relay's HOST:PORT, and SMTP_LOGIN is user:password@HOST if it needs a login. MAIL_FROM is the sender's address, and SITE_URL is where a mail's links lead.

A release from before approvals won't start on data that has them. Forcing it to would let in everyone who is waiting.

Nor will a release from before offers or extensions start on data that this one has saved, so back up first if you may want to go back.
