# Notes

## Open questions about the spec
This says what the app does until the owner decides.

- **What of an invitation that was already waiting when an agent lost her role under an earlier release?** It's left as it is, since nothing saved says whether it was given before or after that. She should look once at the People screen for "photographer, invited".

The owner has decided these, and each says what the app has to do.

- **Anyone may join,** but the photographer approves them before they can ask for anything (rule 12).
- **The allowance in rule 11 is 100.**
- **An approved client may see which rights are taken, when, and whether exclusively,** even if they've asked for nothing. By looking twice, they can tell when one was granted or freed.
- **A reply may take a little longer when a picture has more licenses.** README.md has to go on saying so.
- **A license can be ended from today.** So its holder loses a day that they may already have used, and someone else can have that day exclusively.
- **An unsent request isn't kept.** After a reload or Back its choices start over, and its text is only quoted in a notice.
- **Mail can arrive out of order** after an outage. Each mail about a request links to it, and that's always current.
- **The clashing pieces go on waiting after a grant,** until they're granted, declined or withdrawn, or their days pass, so that ending a license has someone to free them for.
- **Days that have passed can't be granted.** If a request waits past its first day, those days are refused as "Passed", and the rest can still be granted.
- **"Today" is UTC's,** since licenses cover the whole world.
- **The territories and uses are a fixed list,** in share/rights.stet. No two overlap, so "Europe" is a shorthand for several territories, and never a rival to "France".
- **Withdrawing a request with an open offer is an answer to it,** so she's mailed.
- **A disabled client's request with an open offer leaves her table of requests,** unless something was granted from it. The offer stays on her desk and her calendar, and links to it.
- **A client may accept from a screen that was drawn before midnight,** and loses the day that has passed. Every confirmation warns of that.
- **A lapsed offer can't be extended if some of its rights have gone since.** She can make a new offer of what's left. Days that have passed don't count, and nor do rights that went and have come free again.
- **A lapsed offer can be extended after a newer one was made from its request,** unless that one is open or has taken any of its rights.
- **A lapsed offer can't be extended after its request is declined or withdrawn,** though it's still marked "Lapsed".
- **The limits that the reviews raised stay,** and README.md has to go on giving those that could surprise her, above all that a mail can be given up and no screen says so.

## Rules that must always hold
A *right* is one use of a picture, in one territory, on one day.

1. An exclusive license never shares a right with another client's license for the same picture, whether that one is exclusive or shared, and however old the screen that it's granted from.
2. Every right in a request is in exactly one of its pieces, and the pieces hold nothing else.
3. A piece is called available only if granting it would keep rule 1 and clash with no open offer. It's called a clash only if every right in it is blocked by a license or by another client's open offer.
4. A client never learns who holds another license, or anything about another client's requests or offers but which rights are taken. No reply tells a hold from a license.
5. Only the photographer lists pictures, grants, declines, makes, extends and retracts offers, and ends licenses. A client gets a license by their own act only as rule 18 says.
6. Nobody is given more than they asked for: a license lies within its request, and has the same client, picture and exclusivity.
7. The photographer grants or offers just what she saw. If the pieces have changed since, nothing is granted or offered, and she's told.
8. The past is never rewritten. No license is granted for a day that has passed, or loses one. A license can only get shorter, and is never deleted.
9. What a request asks for never changes, and once it's declined or withdrawn, nothing more is granted or offered from it.
10. No picture is added with another's title or renamed to it, whatever their capitals, spacing or unseen marks, since one photograph listed twice could be sold exclusively twice. I, i, İ and ı count as one letter.
11. A client can make at most 100 requests after the newest one that was granted anything, outright or by an accepted offer, so that one account can't bury the desk. Withdrawn and declined ones count. The photographer can always enter another for them.
12. Someone who joins by themselves awaits approval. Until then no request can be added in their name, even by the photographer, and they learn nothing about any request, offer or license. Nor are they told that anything is free.
13. Only the photographer approves someone, and it's never taken back. An account is approved if she invited it or has given it her role, or if it was saved before there were approvals.
14. Approving, disabling or enabling someone changes no request, offer or license, and frees no right. Enabling an account doesn't approve it.
15. An offer is of one or more available pieces of a request, cut to the days that she gave, and is never made to a disabled client. Its one fee is from 0.00 to 9,999,999.99, in EUR, GBP or USD. Its deadline is from today to 60 days ahead, and no later than its last day.
16. An offer's rights, fee and message never change, and it's never deleted. Its deadline only moves later, as rule 19 says. It's open until its deadline ends in UTC, unless it's accepted, turned down or retracted first, or its request is declined or withdrawn. Only a lapse can be undone, and any ending but acceptance frees its rights at once.
17. While an offer is open, nothing else is granted or offered from its request, and nothing that clashes with it is granted or offered to anyone else, however old the screen. To other clients it counts as a license of the same exclusivity. So its client can count on accepting it.
18. Only its client accepts or turns down an offer, whole and while it's open. Accepting gives them just its rights that haven't passed, at its fee, which never changes afterward.
19. She can extend an offer that's open, or that has lapsed and whose deadline was at most 14 days ago, unless its client is disabled. The new deadline is later than the old one, and within rule 15's limits. A lapsed offer is then open again, so its request has to be waiting with no other open offer, and all its rights that haven't passed have to be available. A refusal says why, and changes nothing.
20. Back, Forward and reloading never tick a right that she left unticked.
21. Once someone who has accepted her role is disabled or made a client, no invitation that was unaccepted then gives it, unless it's given again afterward. Each becomes a client's, whoever sent it, and enabling the agent doesn't restore it.
22. Her desk tells of a lapse just when the request's most recently open offer lapsed, whichever was made last.

| | A visitor | Someone who awaits approval | An approved client | The photographer |
|-|-|-|-|-|
| Pictures | nothing | sees them | sees them | lists, edits and retires them |
| Requests | nothing | nothing | makes, sees and withdraws their own | sees, grants and declines all, and enters one for a client |
| Offers | nothing | nothing | sees, accepts and turns down their own | sees, makes, extends and retracts all |
| Licenses | nothing | nothing | sees their own, and which rights are taken, but not by whom | sees all, and ends them |
| Accounts | joins | changes their password | changes their password | approves, invites, disables and gives roles |

## Other rules that a user would notice
- Her desk says how many are waiting for approval, without the disabled ones, and links to the People screen, which lists them first. She turns one down by disabling them, and has to enable them again before she can approve them.
- Making a disabled agent a client also turns the waiting invitations into clients', as rule 21 says. Disabling one who is already disabled changes nothing.
- Each row on the People screen shows the whole address, role and marks, even on a phone, with no sideways scrolling. The confirmation for sharing her role gives the whole address too, and so does the list of clients where she enters a request.
- An address that has joined can't also be invited, so she approves it instead.
- A disabled client's waiting requests leave her desk, each picture's page, the rivals beside other requests, and each license's page. Her table of requests keeps only those from which something was granted, even if that has since been ended. However many are left out, they mustn't slow those screens noticeably.
- Each of those requests still opens by its link and can be decided there, and all come back if she enables the client. She can't make them an offer, or extend one. Their licenses and open offers stand, are listed, and still clash.
- A retired picture takes no new requests. Its licenses stand, and its waiting requests can still be decided, or be made an offer.
- A picture's preview is optional. The page shrinks it to 1,000 pixels, so the original never reaches the server.
- A license that was agreed elsewhere is recorded by entering a request for its client, from today on, and granting it. A client with requests can be disabled, but not deleted, and their licenses stand.
- A title that differs in anything else that shows, such as an accent or a curly apostrophe, is another title.
- Saved pictures whose titles now count as the same keep their licenses, and can be requested, retired, captioned or given a free title. Neither can be given another spelling of the title that they share.
- A client is mailed each grant, refusal, early ending, offer, extension and retraction. Accepting an offer brings the grant's mail, with the fee. Declining a request with an open offer sends just the refusal, which says that the offer has ended. A lapse sends nothing.
- The photographer is mailed each offer that's accepted, turned down or ended by a withdrawal, and a new request, unless that client made another in the hour before. So is anyone who shares her role, from when they accept it until they lose it.
- She's mailed when someone joins, unless she was told of another in the hour before. Those who join in that hour get no mail of their own later. Mail that an outage has held up can arrive together.
- A client is mailed once when she approves them, and a picture's page that they have open then offers the form. Being given her role sends no mail.
- A period includes its first day and its last.
- A client's own licenses and offers never clash with their requests, so they can upgrade from shared to exclusive.
- A waiting request reserves nothing. Of two that want the same rights, the one that's granted or offered them first gets them.
- Every available piece starts out ticked. Once she has used a box, nothing more of that request is ticked for her in that tab, so a piece that appears or grows is unticked. The boxes stay as she last left them, even if she comes back by a link.
- A request starts afresh when a link opens it in a new tab. If a tab loses her choice, as it does when she signs out, the page where she made it comes back with nothing ticked.
- Each piece that's granted becomes a license of its own, which can be ended by itself.
- A license is ended from a day that the photographer picks, which is today at the earliest. If that's on or before its first day, it's canceled.
- Rights that were ended early aren't offered again to the request that they came from.
- In its own request, an open offer's rights show as "Offered", apart from days that have passed. The request is still waiting, and the rest of it shows as usual.
- Each ticked piece is cut by itself, and becomes a license of its own if the offer is accepted, even where two would now make one piece.
- A fee is typed with a point before its cents, and may have commas between its thousands. Anything else, such as "12,50", is refused and not guessed at.
- Her desk lists open offers by themselves, soonest deadline first, and their requests leave its other lists. A client's first screen lists their own.
- A calendar marks the holds that its reader may see: all of them for her, and their own for a client. Her page for a request names the offers in its way, with their clients and deadlines.
- A request's page keeps all its offers, newest first, and says how each ended. One that was extended also gives the deadline that it was made with, but none in between.
- A row on her desk that tells of a lapse gives that offer's last deadline, whether the request is ready or blocked and however long ago that was.
- A fee stays on one line, even on a phone.
- A license from an offer shows the whole offer's fee, even after it's ended early. One that's granted outright has none.
- If the server's clock is put back to before an offer lapsed, it's open again until its deadline. It can't be accepted while any of its rights has gone elsewhere, since rule 1 comes first.
