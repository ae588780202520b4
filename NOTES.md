# Notes

## Open questions about the spec
There are none.

## Rules that must always hold
A *right* is one use of a picture, in one territory, on one day. A period includes its first day and its last, and "today" is UTC's. "The photographer" includes an *agent*, who is anyone that has accepted her role.

**Requests and licenses**
1. An exclusive license never shares a right with another client's license for the same picture, whether that one is exclusive or shared, and however old the screen that it's granted from.
2. Every right in a request is in exactly one of its pieces, and the pieces hold nothing else.
3. A piece is called available only if granting it would keep rule 1 and clash with no open offer. It's called a clash only if every right in it is blocked by another client's license or open offer. So a client can upgrade their own license from shared to exclusive, and a waiting request reserves nothing.
4. Nobody is given more than they asked for: a license lies within its request, and has the same client, picture and exclusivity.
5. The photographer grants or offers just what she saw. If the pieces have changed since, nothing is granted or offered, and she's told.
6. Back, Forward and reloading never tick a right that she left unticked. Every available piece starts out ticked. Once she has used a box, that tab ticks nothing more of the request for her, even if she comes back by a link or a piece appears or grows. If the tab loses her choice, as it does when she signs out, the page where she made it comes back with nothing ticked.
7. The past is never rewritten. No license is granted for a day that has passed, or loses one. A license can only get shorter, and is never deleted.
8. What a request asks for never changes, and once it's declined or withdrawn, nothing more is granted or offered from it.
9. A client can make at most 100 requests after the newest one that was granted anything, outright or by an accepted offer, so that one account can't bury the desk. Withdrawn and declined ones count. The photographer can always enter another for them.

**Offers**

10. An offer is of one or more available pieces of a request, cut to the days that she gave, and is never made to a disabled client. Its one fee is from 0.00 to 9,999,999.99, in EUR, GBP or USD. Its deadline is from today to 60 days ahead, and no later than its last day.
11. An offer's rights, fee and message never change, and it's never deleted. It lapses when its deadline ends, unless it's accepted, turned down or retracted first, or its request is declined or withdrawn. Only a lapse can be undone, and any ending but acceptance frees its rights at once.
12. While an offer is open, nothing else is granted or offered from its request, and nothing that clashes with it is granted or offered to anyone else, however old the screen. To other clients it counts as a license of the same exclusivity. So its client can count on accepting it, though rule 1 comes first if the server's clock is put back.
13. Only its client accepts or turns down an offer, whole and while it's open. Accepting gives them just its rights that haven't passed, even from a screen that was drawn before midnight, as every confirmation warns. The fee never changes afterward.
14. A deadline only moves later, when she extends the offer within rule 10's limits. She can't while its client is disabled. A lapsed offer can be extended until 14 days after its deadline, even past a newer offer, and is then open again. So its request has to be waiting with no other open offer, and all its rights that haven't passed have to be available now, whoever has had them meanwhile. A refusal says why, and changes nothing.
15. Her desk tells of a lapse just when the request's most recently open offer lapsed, whichever was made last. The row gives that offer's last deadline, whether the request is ready or blocked and however long ago that was.

**Pictures**

16. No picture is added with another's title or renamed to it, whatever their capitals, spacing, unseen marks or kind of i, since one photograph listed twice could be sold exclusively twice. Saved pictures that already share a title keep their licenses and stay usable, but neither can be given another spelling of it.

**People**

17. A client never learns who holds another license, or anything about another client's requests or offers but which rights are taken, when, and whether exclusively. An approved client may see that much even if they've asked for nothing. No reply tells an offer's hold from a license.
18. Anyone may join, and then awaits approval. Until then no request can be added in their name, even by the photographer, and they learn nothing about any request, offer or license. Nor are they told that anything is free.
19. Only the photographer approves someone, and it's never taken back. An account is approved if she invited it or has given it her role, or if it was saved before there were approvals.
20. Approving, disabling or enabling someone changes no request, offer or license, and frees no right. Enabling an account doesn't approve it.
21. When an agent is dismissed, every waiting invitation to her role becomes a client's, whoever sent it. It gives her role only if that's given again afterward, and enabling the agent doesn't restore it. Disabling an agent is a dismissal, and so is making one a client, even while they're disabled. Disabling one who is already disabled changes nothing.
22. Nobody can do more than this table says. So a client gets a license by their own act only as rule 13 says.

| | A visitor | Someone who awaits approval | An approved client | The photographer |
|-|-|-|-|-|
| Pictures | nothing | sees them | sees them | lists, edits and retires them |
| Requests | nothing | nothing | makes, sees and withdraws their own | sees, grants and declines all, and enters one for a client |
| Offers | nothing | nothing | sees, accepts and turns down their own | sees, makes, extends and retracts all |
| Licenses | nothing | nothing | sees their own, and which rights are taken, but not by whom | sees all, and ends them |
| Accounts | joins | changes their password | changes their password | approves, invites, disables and gives roles |

## Other rules that a user would notice
**Requests and licenses**
- The territories and uses are a fixed list, in share/rights.stet. No two overlap, so "Europe" is a shorthand for several territories, and never a rival to "France".
- An unsent request isn't kept. After a reload or Back its choices start over, and its text is only quoted in a notice.
- If a request waits past its first day, those days are refused as "Passed", and the rest can still be granted.
- Whatever isn't granted goes on waiting until it's granted, declined or withdrawn, or its days pass, so that ending a license has someone to free it for.
- Each piece that's granted or accepted becomes a license of its own, which can be ended by itself. That's so even where an offer has cut two pieces so that they'd make one.
- A license is ended from a day that the photographer picks. That can be today, though its holder may already have used the day, and someone else can then have it exclusively. If the day is on or before its first, the license is canceled.
- Rights that were ended early aren't offered again to the request that they came from.
- A license that was agreed elsewhere is recorded by entering a request for its client, from today on, and granting it.

**Offers**
- In its own request, an open offer's rights show as "Offered", apart from days that have passed. The request is still waiting, and the rest of it shows as usual.
- A fee is typed with a point before its cents, and may have commas between its thousands. Anything else, such as "12,50", is refused and not guessed at. It's shown on one line, even on a phone.
- A license from an offer shows the whole offer's fee, even after it's ended early. One that's granted outright has none.
- Her desk lists open offers by themselves, soonest deadline first, and their requests leave its other lists. A client's first screen lists their own.
- A calendar marks the holds that its reader may see: all of them for her, and their own for a client. Her page for a request names the offers in its way, with their clients and deadlines.
- A request's page keeps all its offers, newest first, and says how each ended. A lapsed one stays "Lapsed" if the request is then closed. An extended one also gives the deadline that it was made with, but none in between.

**Pictures**
- A retired picture takes no new requests. Its licenses stand, and its waiting requests can still be decided, or be made an offer.
- A picture's preview is optional. The page shrinks it to 1,000 pixels, so the original never reaches the server.

**People**
- Her desk says how many are waiting for approval, without the disabled ones, and links to the People screen, which lists them first. She turns one down by disabling them, and has to enable them again before she can approve them. Once she does, a picture's page that they have open offers the form.
- Each row on the People screen shows the whole address, role and marks, even on a phone, with no sideways scrolling. The confirmation for sharing her role gives the whole address too, and so does the list of clients where she enters a request.
- An address that has joined can't also be invited, so she approves it instead. A client with requests can be disabled, but not deleted.
- A disabled client's waiting requests leave her desk, each picture's page, the rivals beside other requests, and each license's page. Her table of requests keeps only those from which something was granted, even if that has since been ended. However many are left out, they mustn't slow those screens noticeably. Each still opens by its link and can be decided there, and all come back if she enables the client.
- A disabled client's licenses and open offers are still listed, and still clash. Such an offer stays on her desk and her calendar, and links to its request.

**Mail**
- A client is mailed once when she approves them, and for each grant, refusal, early ending, offer, extension and retraction. Accepting an offer brings the grant's mail, with the fee. Declining a request with an open offer sends just the refusal, which says that the offer has ended. A lapse sends nothing, and nor does being given her role.
- The photographer is mailed each offer that's accepted, turned down or ended by a withdrawal, and each new request, unless that client made another in the hour before. An agent gets the same, from accepting her role until losing it.
- She's mailed when someone joins, unless she was told of another in the hour before. Those who join in that hour get no mail of their own later.
- After an outage, mail can arrive together or out of order. Each mail about a request links to it, and that page is always current.
