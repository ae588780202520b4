# Picture Rights

This is a licensing desk for a photographer, which keeps you from selling the same exclusive rights twice. A client picks a picture and asks for territories, uses and dates, exclusively or shared. The desk carves that request into the pieces that are free and those that clash with someone else's license.

You can grant the free pieces, decline the request, or offer the pieces for a fee. An offer holds its rights until the client answers or its deadline passes, and you can extend it. You can also end a license early, which frees its rights for the requests that are waiting. NOTES.md has the exact rules.

## Try it
You need Stet and Node 22.15 or later. Start the server from this folder:

    ADMIN_EMAIL=you@example.com ADMIN_PASSWORD=a-long-password stet run --watch

1. When it prints `Open http://127.0.0.1:8081`, go there and sign in with that email and password.
2. Under **Pictures**, press **Add a picture**, and add one with the title "Fog".
3. Under **People**, invite "Ann" at ann@example.com and "Bo" at bo@example.com, as clients. Mail is printed in the terminal, and isn't sent.
4. Under **Pictures**, open Fog and press **Enter a request**. Type "Ann" as the client, and pick her from the list. Choose **Exclusive**, **Book covers** and **France**, from 1 March 2040 to 31 May 2040. Press **Send request**, and then **Grant 1 piece**.
5. Enter a request for Bo in the same way, but for **France** and **Germany**, from 1 April 2040 to 31 March 2041. Once it's sent, you see three pieces:

   | Status | Rights | Dates |
   |-|-|-|
   | Available | Book covers · Germany | 1 Apr 2040 – 31 Mar 2041 |
   | Available | Book covers · France | 1 Jun 2040 – 31 Mar 2041 |
   | Clashes | Book covers · France | 1 Apr 2040 – 31 May 2040 |

6. Press **Grant 2 pieces**. Bo now has two licenses, and the piece that clashes waits in case you end Ann's early.

Clients can also join by themselves, and make their own requests once you approve them under **People**. You can share your role there too, and either of you can then demote or disable the other.

## Limits that could surprise you
- **A mail can be given up, and no screen says so.** That happens after 72 hours of failures, or at once if the relay refuses it for good, as it may for a full mailbox. Only the server's log tells of it. A client may never hear that you ended their license, so if it matters, tell them yourself too.
- **A photograph that's listed under two titles can be sold exclusively twice.** Titles count as the same whatever their capitals, spacing and unseen marks (Unicode's ignorable ones, and U+FFF9 to U+FFFC), and I, i, İ and ı are one letter. Anything else makes another title, such as an accent, a curly apostrophe, a space inside a word, a look-alike letter, a control character or a blank Braille cell.
- **Renaming a picture changes the title on its licenses,** with no trace and no mail. Another picture can then take the old title.
- **A client can be charged twice for the same rights,** if you offer them from two of their requests, as by extending an old offer. The only warning is "Already held", at the side of the page.
- **Searching the licenses goes by their wording.** "France" finds "Worldwide except France", and misses "Europe" and "Worldwide".
- **An invitation's address can't be corrected,** and you aren't warned of one that can't be mailed. Once there's a request in its name you can't delete it, and its licenses clash with that person's real account.
- **A client can guess a little about others.** By looking twice they can tell that rights were taken or freed, and a clash that goes at midnight suggests an offer and its deadline. A reply takes about a microsecond longer for each license on the picture, and offers take time too, so timing can hint at their number.
- **Nothing stops you from naming a client** in a message, a note or a caption, though each box reminds you not to.
- **Lists are sent whole, so a few approved accounts can stop the desk** until you disable them under People, which still opens. With 2,000 ordinary requests and 2,500 licenses, the slowest query took 0.3 seconds. But 20 accounts that each sent 100 of the largest requests stopped the desk on a picture with 100 licenses, and four did on one with 600. One much-licensed picture slows it too, to 0.9 seconds with 2,000 licenses and 13 with 6,000.
- **Putting the server's clock back can reopen a lapsed offer.** If you've offered its rights again, neither client can accept until it lapses once more.
- **The pieces that you untick are remembered in just that browser tab,** until you close it or sign out. A link that opens the request in another tab starts with every piece ticked.
- **Some things look wrong.** On a phone, a long title with no spaces makes its request and license pages scroll sideways. A PNG's transparent parts are black in its preview. A right-to-left mark in a name can reverse the words after it.

## What's proved
`stet prove` shows these for every input to the server's queries and mutations. "You" includes anyone who shares your role.

- **An exclusive license never overlaps another client's for the same picture,** however old the screen that it's granted from.
- **A request's pieces make up exactly the request,** to the day. A waiting right clashes just when another client's license or open offer has it, and either side is exclusive. A client's calendar marks as taken just what others have exclusively, from today on.
- **No reply tells a client anything about other clients but which rights are taken.** It doesn't show who has them, or whether by a license or an offer. Someone who awaits approval learns nothing about any request, offer or license, and can't make a request.
- **A client can count on accepting an open offer,** even one that lapsed and was extended. That's their only way to get a license by their own act. It works once, and gives just the offer's rights that haven't passed, at its fee.
- **Each decision saves just what it should.** That covers making, granting, declining and withdrawing a request, making, extending, retracting and turning down an offer, and ending a license. Each is also proved to succeed when its conditions are met. You grant, offer or decline only the pieces as you saw them, and an ending frees just that license's later days.
- **Approving, disabling or enabling someone changes no request, offer or license,** and nor does giving a role.
- **No change can break the rules in src/rules/,** which are also checked on every save. Only you change pictures, approve people, grant outright, end licenses and make or extend offers. A license lies within its request, can only get shorter, and never loses a past day. A request's terms never change, and nor do an offer's rights and fee. No picture is given another's title, and no client adds a request beyond their allowance.

The page's own code can't fail a run-time check, such as an index, apart from two explicit panics in site/src/preview.stet. Nothing else about the page is proved.

### Where the proofs stop
- They go by the app's own lists of who is disabled and who awaits approval. That disabling and joining put people on those lists is only tested.
- They cover the offers and licenses that are saved. That the right dates, deadline, fee and holder are then sent and shown is only tested.
- Secrecy is proved of one reply at a time, and only for the calls in src/privacy.stet. Those are the nine queries that a client can call, and the refusals when they make or withdraw a request or answer an offer.
- A promise that a call succeeds supposes that the caller can sign in, the picture is saved and the disk works. For accepting or extending an open offer, it also supposes that the server's date has never gone back.
- Of the data that an earlier release saved, only the rule against overlapping licenses is checked again.
- They take Stet's word for how rows are kept, who is calling and what time it is. They say nothing of a call that panics.

## What's only tested
`stet test --scripts` runs the tests, which need Chromium. The rest of the program is only tested, including these:

- The page shows the right things, sends the pieces that you left ticked, and keeps your ticks through Back and reloading. The example above is one such test.
- Each list has the right rows, and the desk tells of the right lapses. Generated runs of the server are compared with a plain model.
- The right people get the right mail, and each refusal gives its reason.
- Accounts and previews work, and waiting invitations lose your role when someone who shares it does.
- Titles are compared and the allowance is counted correctly, a typed fee is read correctly, and no accepted piece makes two licenses. A fee's range is checked on every call.
- The day changes at midnight in UTC, and a period includes both of its ends. The proofs build on those two definitions.
- The running server keeps its secrets on every route, and survives races, lost replies, crashes and a flood of requests.
- Data that earlier releases saved still opens.

## Putting it online
For a hosting service, run `stet release --verify --target x86_64-linux-gnu` and then `stet deploy docker`, which adds a Dockerfile and out/backup. Ship everything in out/, and give it these settings. `stet doc DEPLOY BACKUPS` has the rest.
- HOST=0.0.0.0 serves other machines, and PORT is 8080 by default. HOSTS lists the names that people call it by, separated by commas. The server refuses any other, apart from an address or a local name such as localhost.
- STET_BEHIND_PROXY=https says that a proxy in front of it handles TLS. With no proxy, set it to `none`. Passwords and cookies then travel unencrypted.
- DATA is the folder that it saves in, which has to be on a disk that lasts. After the first start, set DATA_THERE=1, so that it won't start empty if that disk is missing. Back it up with `out/backup --from FOLDER --to NEW_FOLDER`, and never with cp.
- ADMIN_EMAIL and ADMIN_PASSWORD add your account. Use an address that's yours, since its mail can reset the password. If no photographer can sign in, a new address adds another.
- SMTP is the mail relay's HOST:PORT, and SMTP_LOGIN is user:password@HOST if it needs a login. MAIL_FROM is the sender's address, and SITE_URL is where a mail's links lead.

### Upgrading
- **Back up first,** since an older release may not start on data that a newer one has saved. Don't force it to, which could let in everyone who awaits approval.
- **Look once at People for "photographer, invited".** An invitation that was left by someone whom you dismissed under an older release still gives your role. If you don't want that, press **Make client** beside it.
- **Pictures that were saved under titles which now count as the same stay separate,** and nothing points them out. Their licenses don't clash with each other's.

## Changing it
AGENTS.md says where things are. The page uses Stet's look, data_table, combobox, dialog, toasts, tooltips, uploads and icons, and leaves out three parts that might have fitted. Territories and uses are toggles and not a MultiSelect, so that every choice is on show. The pieces, the calendar and the short lists aren't a data_table, since they have nothing to sort or filter. Previews aren't zoomable, since they're kept small on purpose.
