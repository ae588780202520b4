# Notes

## Open questions about the spec
Nobody could be asked, so each has the answer that the app gives today.

- **Should anyone be able to join? Decide this before the site is public.** Today they can. One account is limited by rule 11, but someone with about 30 addresses can still send enough requests that the desk no longer opens, and disabling their accounts removes nothing. Setting `anyone_may_join` to false in share/joining.stet prevents that. To keep it open, she would need to approve new clients, or to clear a disabled one's requests.
- **Is 100 the right allowance in rule 11?** It's a guess at the most that one client asks for before any is granted.
- **How much may a client learn about a clash, short of its holder?** Any client, even one who has asked for nothing, can find each taken right's territory, use and dates, and whether it's exclusive or shared. By looking twice, they can tell when it was granted or freed. That could reveal an unannounced campaign. The alternative is to show pieces only after she has looked at a request.
- **Can a license be ended from today?** Yes. So its holder loses a day that they may already have used, and someone else can have that day exclusively. The alternative is tomorrow at the earliest, which would keep her from undoing a mistaken grant at once.
- **Should an unsent request survive a reload, or Back?** Today its choices start over, and its text is only quoted in a notice. A saved draft would keep it all, but would leave a confidential project on the device after signing out.
- **Does the order of mail matter?** After an outage, two mails about one license can arrive in either order, so the later one may be out of date. Each links to the request, which is always current.
- **Do the clashing pieces go on waiting after a grant?** Yes. They wait until they're granted, declined or withdrawn, or their days pass, so that ending a license has someone to free them for.
- **Can days that have passed be granted?** No. If a request waits past its first day, those days are refused as "Passed", and the rest can still be granted.
- **Whose "today" is it?** Licenses cover the whole world, so everyone shares one calendar, which is UTC's.
- **Which territories and uses are there?** A fixed list, in share/rights.stet. No two overlap, so "Europe" is a shorthand for several territories, and never a rival to "France".

## Rules that must always hold
A *right* is one use of a picture, in one territory, on one day.

1. An exclusive license never shares a right with another client's license for the same picture, whether that one is exclusive or shared, and however old the screen that it's granted from.
2. Every right in a request is in exactly one of its pieces, and the pieces hold nothing else.
3. A piece is called available only if granting it would keep rule 1. It's called a clash only if every right in it is blocked by a license.
4. A client never learns who holds another license, or anything about another client's requests but which rights are taken.
5. Only the photographer lists pictures, grants, declines, and ends licenses.
6. Nobody is given more than they asked for: a license lies within its request, and has the same client, picture and exclusivity.
7. The photographer grants just what she saw. If the pieces have changed since, nothing is granted, and she's told.
8. The past is never rewritten. No license is granted for a day that has passed, or loses one. A license can only get shorter, and is never deleted.
9. What a request asks for never changes, and once it's declined or withdrawn, nothing more is granted from it.
10. No two pictures have the same title, whatever their capitals, spacing or unseen marks, since one photograph listed twice could be sold exclusively twice.
11. A client can make at most 100 requests after the newest one that was granted anything, so that one account can't bury the desk. Withdrawn and declined ones count. The photographer can always enter another for them.

| | A visitor | A client | The photographer |
|-|-|-|-|
| Pictures | nothing | sees them | lists, edits and retires them |
| Requests | nothing | makes, sees and withdraws their own | sees, grants and declines all, and enters one for a client |
| Licenses | nothing | sees their own, and which rights are taken, but not by whom | sees all, and ends them |
| Accounts | joins as a client | changes their password | invites, disables and gives roles |

## Other rules that a user would notice
- A retired picture takes no new requests. Its licenses stand, and its waiting requests can still be decided.
- A picture's preview is optional. The page shrinks it to 1,000 pixels, so the original never reaches the server.
- A license that was agreed elsewhere is recorded by entering a request for its client, from today on, and granting it. A client with requests can be disabled, but not deleted, and their licenses stand.
- A title that differs in anything that shows, such as an accent or a curly apostrophe, is another title.
- A client is mailed each grant, refusal and early ending. The photographer is mailed a new request, unless that client made another in the hour before. So is anyone who shares her role, from when they accept it until they lose it.
- A period includes its first day and its last.
- A client's own licenses never clash with their requests, so they can upgrade from shared to exclusive.
- A waiting request reserves nothing. Of two that want the same rights, the one that's granted first gets them.
- Every available piece starts out ticked. Once she has used a box, nothing is ticked for her again until she reopens the request, so a piece that appears or grows is unticked.
- Each piece that's granted becomes a license of its own, which can be ended by itself.
- A license is ended from a day that the photographer picks, which is today at the earliest. If that's on or before its first day, it's canceled.
- Rights that were ended early aren't offered again to the request that they came from.
