# Picture Rights

A photographer's licensing desk. Clients pick a picture and ask for territories, uses and dates, exclusively or shared. Each request is carved into the pieces that are free and those that clash with someone else's license. The photographer grants the free pieces, declines, or offers them for a fee, which holds them until the client answers or the offer lapses. She can extend an offer, even up to 14 days after it has lapsed, if its rights are still free. She can end a license early, which frees its rights for the requests that are waiting.

    ADMIN_EMAIL=you@example.com ADMIN_PASSWORD=a-long-password stet run --watch

Open http://127.0.0.1:8081 and sign in with those, as the photographer. Anyone else can join as a client, with a mailed code, which `stet run` prints, and can browse the pictures until she approves them on the People screen. She can share her role there, and either holder can then demote or disable the other, which also turns every waiting invitation to that role into a client's. It needs Node 22.15 or later, and the tests need Chromium.

NOTES.md has the rules, and the owner's answers to the questions that the brief left open.

## Limits that could surprise you
- **A mail can be given up, and no screen says so.** That happens once it has failed for 72 hours, or at once if the relay refuses it for good, as it may for a full mailbox. Only the server's log tells of it. So a client may never hear that you ended their license, and go on using rights that you've sold again. If it matters, tell them yourself too.
- **Titles are compared only so far,** and a photograph that's listed under two can be sold exclusively twice.
  - Capitals, spacing and unseen marks are ignored, and I, i, İ and ı are one letter. The unseen marks are those that Unicode calls ignorable, and U+FFF9 to U+FFFC.
  - Anything else makes another title. That includes other accents ("Église" and "Eglise"), punctuation such as a curly apostrophe, a space inside a word, a look-alike letter such as Cyrillic "о" or full-width "Ｆ", a control character, and the blank Braille cell.
  - Pictures that were saved before their titles counted as the same stay separate, and nothing points them out. Their licenses don't clash with each other's.
- **Renaming a picture changes the title on its licenses,** with no trace and no mail. The old title can then be given to another picture.
- **A client can be charged twice for the same rights,** if you offer them from two of their requests, as by extending an old offer after making a new one. The only warning is "Already held", at the side of the page.
- **Searching the licenses goes by their wording.** "France" finds "Worldwide except France", and misses "Europe" and "Worldwide".
- **An invitation's address can't be corrected,** and you aren't warned of one that can't be mailed. You can delete it only until there's a request in its name. After that, its licenses clash with the requests from that person's real account.
- **A client can guess that a clash was an offer,** and its deadline, if they see it go at midnight. They aren't shown whose it was.
- **A few approved accounts can stop the desk** until you disable them, as is measured below. One much-licensed picture slows it too, to 0.9 seconds with 2,000 licenses and 13 with 6,000.
- **Putting the server's clock back can reopen a lapsed offer.** If you've offered its rights again, neither client can accept until it lapses once more.
- **Your ticks are kept in one browser tab,** until you close it or sign out. A link that opens the request in another tab starts with every piece ticked.
- On a phone, a long title with no spaces makes its request and license pages scroll sideways. A PNG's transparent parts are black in its preview. A name with a right-to-left mark in it can reverse the words after it.

## What's proved
`stet prove` shows these for every input to the server's queries and mutations. "The photographer" includes anyone who shares her role. The limits that the rules share are at the end.

**The brief's three rules**
- **An exclusive license never overlaps another client's for the same picture.** No change to the saved data can make one, whatever screen it comes from. The server also checks this on every save, and when a new release starts.
- **A request's pieces make up exactly the request,** in every reply that has pieces, including the form's preview. Each use, in each territory, on each day is in just one piece.
  - A waiting right clashes just when another client's license or open offer holds it, and either side is exclusive. Otherwise it's offered if this request's open offer holds it, and available if not.
  - A client's calendar marks as taken just what others hold exclusively, by a license or an open offer, from today on.
- **No reply tells a client who holds another license.** All that a reply shows about other clients is which rights this one can't have, from today on. It doesn't show who holds them, how many holders there are, or what anyone else is waiting for.

**The three rules for offers**
- **A client can count on accepting an open offer,** including one that lapsed and was extended. While it's open, nothing that clashes with its remaining days is granted or offered, and nor is anything else from its request.
- **A client gets a license by their own act only by accepting their own open offer,** and only once. The new licenses hold just its rights that haven't passed, and have its fee. That no piece makes two licenses is only tested.
- **No reply tells an offer's hold from a license.** Every other client gets the same replies just before an offer is accepted and just after.

**Approval**
- **Someone who awaits approval learns nothing about any request, offer or license.** They can't make or preview a request, and only they get no calendar on a picture's page.
- **Approving, disabling or enabling someone changes no request, offer or license,** and nor does giving a role. Disabling and enabling approve nobody.

**What each decision does**
- **A grant saves each piece that she chose as one license,** and nothing else. It succeeds just when the pieces are as she saw them, she has chosen one or more and all are available, and the request has no open offer.
- **An offer saves just her terms,** and the chosen rights that fall on the days she gave. It succeeds just when a grant of those pieces would, something is left on those days, and its client isn't disabled. Its deadline has to be from today to 60 days ahead, and no later than the last day offered.
- **An extension only moves that offer's deadline later,** and keeps a record of the original one.
  - An open offer can be extended just when its client isn't disabled, and the new deadline is later and would do for a new offer.
  - A lapsed one needs more: its deadline was at most 14 days ago, its request isn't declined or withdrawn and has no other open offer, and all its remaining rights are available.
- **Retracting or turning down an offer only ends that offer.** She can retract one, and its client can turn it down, just while it's open.
- **Ending a license frees just its later days.** A waiting request's clash is lifted on those days, unless another license or an open offer is in the way. Nothing else changes for other requests. If the license is as she saw it, she can end it from any day between today and its last.
- **Making a request saves just the rights that were asked for.** It succeeds just when it's made by or for an approved client, the picture isn't retired, and the first day hasn't passed. A client who asks for themselves also has to be within their allowance.
- **Declining or withdrawing only closes that request, and ends its open offer.** Its client can withdraw one that's waiting. She can decline one that's waiting, but only if its pieces are as she saw them.

**What no change can do,** including one that's added later. These are also checked on every save.
- Only the photographer changes a picture, grants outright, ends a license, makes, extends or retracts an offer, or names someone else.
- A picture is never added with another's title, or renamed to it. Which titles count as the same is only tested.
- Only she approves someone, and it's never taken back. A request is never added for someone who awaits approval, even by her.
- A new license lies within a request that isn't declined or withdrawn, has its client, picture and exclusivity, and doesn't begin in the past.
- A license can only get shorter. It's never deleted, never loses a day that has passed, and keeps its fee.
- A new or extended offer lies within such a request too, and its client isn't disabled. Its remaining days clash with no license or open offer.
- An offer's rights, fee and message never change, its deadline only moves later, and it's never deleted. Only its client accepts it or turns it down. Any ending but a lapse is final.
- A request is made by its client or the photographer. What it asks for never changes, and it can only be declined by her or withdrawn by them, once.
- A client who has used up their allowance of 100 requests can't add one. How those are counted is only tested.

**The page's own code,** in site/src/, can't fail a run-time check such as an index or a text's length, apart from two explicit panics in preview.stet. Nothing else about the page is proved.

**Where the proofs stop**
- **They go by the app's own lists of who is disabled and who awaits approval.** That disabling someone puts them on the first is only tested. So is that joining puts them on the second, though no joiner's name can be saved without that.
- **They cover the offers and licenses that are saved, and not how those are reported.** That the server sends the right dates, deadline, fee and holder, and that the page and the mail show them, is only tested. So is the wording of a refusal.
- **Secrecy is proved of one reply at a time.** A client who looks twice can see that rights were taken or freed, and may guess that an offer lapsed if that happens at midnight. The proofs cover the nine queries that a client can call, and the refusals when they make or withdraw a request or answer an offer. A new call isn't covered until it's listed in src/privacy.stet.
- **"The same picture" means one entry in the catalog.** A photograph that's listed under two titles can be sold exclusively twice.
- **A promise that a call succeeds** supposes that the caller can sign in, the picture is saved and the disk works. For accepting or extending an open offer, it also supposes that the server's date has never gone back. If it has, two offers can block each other, but licenses still never overlap.
- **They're about what this release does.** Of the data that an earlier one saved, only the rule against overlapping licenses is checked again.
- They take Stet's word for how rows are kept, who is calling and what time it is, and say nothing of a call that panics.

## What's only checked or tested
These are checked at run time:
- A fee is from 0.00 to 9,999,999.99, in whole cents. Its type refuses any other as the call is read. Reading the fee that she types is only tested.
- A request is saved under its own client. No change can save one otherwise, and reading such a row panics.

These are only tested, by `stet test`:
- **That the running server keeps holders secret.** Tests play a scene twice, and compare all that a third client is sent by any route. They swap the holder of an exclusive license and of a shared one, an early ending for a license that runs out, two holders for one, a hold for the licenses that it becomes, one client's offer for another's on other terms, and an open offer for the same one extended. They also hide other clients' requests, and one checks that an open page is sent nothing about those. Two more do the same for someone who awaits approval, with a license and without it.
- **Which rows each list has,** such as the desk's, and the offers, licenses and rivals beside a request. That includes leaving out a disabled client's requests, and which of the desk's rows tell of a lapse, for which src/desk.tests also draws runs of new and extended offers. src/model.tests runs generated requests, decisions, offers, extensions, answers, stale screens, disabled clients, midnights and crashes against a plain list of rights, and compares the desk's requests and offers and both tables after each. At the end, and after some of the steps, it also compares the requests and offers beside each picture, request and license.
- That the day changes at midnight in UTC, and that a period includes both of its ends. The proofs build on those two definitions.
- Decisions that race, in a few orders each, lost replies, crashes and restarts.
- That the pieces which the page sends to be granted or offered are the ones that she left ticked, and that Back, Forward and reloading tick no others. src/choosing.tests draws ways to leave and return while the pieces change.
- **That waiting invitations lose her role when an agent does.** src/people.tests draws what she and her agents do to accounts, and compares who has the role with a plain list.
- Which titles count as the same, on drawn spellings and on every letter that has a case, and that a title which nobody has is accepted.
- That whole addresses show on the People screen, in its confirmation and in her list of clients. That's measured in Chromium, at 320, 390 and 1,280 pixels.
- That an account from before there were approvals is approved, and that one which was disabled then is left out of her lists. test/upgrade_to_approvals.mjs starts on data that such a release saved.
- That data from before there were offers opens as it was, in test/upgrade_to_offers.mjs. So do offers from before there were extensions, in src/upgrade_to_extensions.tests, and pictures whose titles now count as the same, in src/upgrade_to_title_and_lapse_rules.tests.
- Accounts, the count of those who await approval, everything that the page shows, the previews, and the mail and who gets it.

A reply takes longer when a picture has more licenses, by about a microsecond for each, so an approved client who times many could guess their number. Offers take time too, and the proofs say nothing of how much. And nothing stops the photographer from naming someone in a message, a note or a caption, though each box reminds her not to.

The desk and the tables are sent whole. With 2,000 ordinary requests and 2,500 licenses, the slowest query took 0.3 seconds. One client's 100 largest requests make the desk 7 MB and 0.2 seconds on a picture with 100 licenses, and 32 MB and 3 seconds on one with 600. test/flood.mjs checks that it still opens. Several approved accounts together can stop it: in a review, 20 did on a picture with 100 licenses, and four on one with 600. That lasts until she disables them on the People screen, which still opens. test/flood.mjs also has 60 accounts send 6,000 such requests. Once they're disabled, those add about 5 milliseconds to each of her screens. On the picture with 600 licenses, offering all 639 free pieces of the largest request took 0.03 seconds, extending that offer 0.02, and accepting it 0.2. The People screen is sent whole too, with everyone who has ever joined.

## Where things are
- share/ is for both sides. Start with rights.stet, and then pieces.stet, which does the carving. offering.stet and fees.stet say what an offer may be.
- src/ is the server. licensing.stet says what clashes, state.stet what's saved, rules.stet how it may change, and access.stet who may see it. ledger.stet writes the licenses and offers.
- For the proofs, src/statuses.stet says what each right's status should be, changes.stet what each decision does, and the end of access.stet all that a client may know. privacy.stet proves that last one of each reply, with lemmas from src/proofs/ and share/proofs/.
- site/src/ is the page, with a file for each screen.

The page uses Stet's look, data_table, combobox, dialog, toasts, tooltips, uploads and icons. It leaves out three parts that might have fitted. Territories and uses are toggles and not a MultiSelect, so that all the choices are on show. The pieces, their map, the calendar and the short lists of offers are drawings or lists and not a data_table, since there's nothing in them to sort or filter. Previews aren't zoomable, since they're kept small on purpose.

## Putting it online
For a hosting service, run `stet release --verify --target x86_64-linux-gnu` and then `stet deploy docker`, which adds a Dockerfile and out/backup. Ship everything in out/, and give it these settings. `stet doc DEPLOY BACKUPS` has the rest.
- HOST=0.0.0.0 serves other machines, and PORT is 8080 by default. HOSTS lists the names that people call it by, separated by commas, such as notes.example.com or a router's nas.lan or nas.fritz.box. The server refuses any other, apart from an address or a local name such as localhost.
- STET_BEHIND_PROXY=https says that a proxy in front of it handles TLS. With no proxy, as on a local network, set it to `none`. Passwords and cookies then travel unencrypted.
- DATA is the folder that it saves in, which has to be on a disk that lasts. After the first start, set DATA_THERE=1, so that it won't start empty if that disk is missing. Back it up with `out/backup --from FOLDER --to NEW_FOLDER`, and never with cp.
- ADMIN_EMAIL and ADMIN_PASSWORD add the photographer's account. Use an address that's yours, since its mail can reset the password. If no photographer can sign in, a new address adds another.
- SMTP is the mail relay's HOST:PORT, and SMTP_LOGIN is user:password@HOST if it needs a login. MAIL_FROM is the sender's address, and SITE_URL is where a mail's links lead.

A release from before approvals won't start on data that has them. Forcing it to would let in everyone who is waiting.

Nor will a release from before offers or extensions start on data that this one has saved, so back up first if you may want to go back.
