# Reviews
The owner has settled all of these. The three bugs, and questions 3 and 8, have been fixed. The rest stay as they are, and README.md gives them as limits.

## 9 January 2027, at d989f43
I found one small bug. I couldn't make an exclusive license overlap another for the same catalog entry, make the pieces differ from a request, or see another client's rows.

**What I tried,** on the built server with Chromium and a mail relay, and in scenes:
- A visitor, someone who awaits approval and another client, each calling on someone else's offer and request.
- Sixty races of accepting, extending, retracting, withdrawing, declining and a rival's grant, with the server killed after some. Two photographers disabling each other at once.
- Old screens, Back, midnight with a page open, a lost reply across a restart, and a preview while the server is down.
- Two lapsed offers from one request, a license ended twice, and a client who is given her role and loses it.
- Half-typed and impossible dates, the years 0 and 9999, odd fees, titles and names, and long text on a phone.
- A relay that defers one address and refuses another, or is down for days.
- Offering a request of 7,251 pieces from the page, which took about five seconds, and flooding the desk.

### Bug: one title can be listed twice, and sold exclusively twice
- **Input:** with "Add a picture", list "Kızkulesi" and then "KIZKULESİ", which is the same Turkish word in capitals. Or list "İzmir" and "izmir". Or list "Fog", and then paste "Fog" followed by U+FFFC, the unseen mark that stands for an image in copied text.
- **Right answer:** the second is refused. Rule 10 in NOTES.md says that no two pictures have the same title, "whatever their capitals, spacing or unseen marks".
- **What happened:** both were listed each time, and the two cards for "Fog" read the same. For "Fog" and "Kızkulesi", I then granted Ann one entry and Bo the other, exclusively, worldwide, for all uses and the same 100 days, with no warning.

### For the owner to decide
I saw each of these. All but the first follow from something that README.md or NOTES.md already says.

1. **Mail is dropped after a long outage.** She ended Ann's license while the relay was down. After an outage of two days Ann got the mail, and after one of four she never did, since a mail is given up after 72 hours. No screen says so, and Ann could go on using rights that have been sold again. Should it be retried for longer, or shown on the desk?
2. **A few approved accounts can stop the desk.** README.md said that it takes a few dozen. Each of mine sent 100 exclusive requests for everything, for ten years, on a picture with scattered shared licenses. Disabling them brought the desk back. Is an allowance of 100 still right?

   | Licenses on the picture | The desk, with one such account | It didn't open with |
   |-|-|-|
   | 100 | 0.3 seconds, 8 MB | 20 accounts, though it did with 10 |
   | 600 | 5 seconds, 43 MB | 4 accounts |
   | 2,000 | 23 seconds, 88 MB | 2 accounts |
3. **The desk can miss a lapse, or tell of the wrong one.** Bo's first offer lapses on 8 March and his second on 10 March. She extends the first to 15 March. On 16 March his row says "Its offer lapsed at the end of 10 Mar 2027", both if the first has lapsed again and if he has accepted it. If he turned the second down, the row says nothing of the lapse on 15 March. Should an extension make an offer the newest?
4. **A client can be charged twice for the same rights.** Bo's offer lapses, he asks again, and she makes him the same offer from the new request. She can still extend the old one, and its page doesn't mention the new one. Bo can accept both, at EUR 1,250.50 each, and has every license twice. His only warning is "Already held" at the side of the page. Should she be warned, or refused?
5. **A client who looks twice can guess that a clash was an offer.** Cy's clash with Bo's offer was there at 23:59:50 on its last day and gone 20 seconds later, which also gives away the deadline. It doesn't show whose it was. Is that within rule 4?
6. **Putting the server's clock back can block a sound offer too.** Bo's offer lapses at midnight, she offers those rights to Cy, and the clock is put back an hour. Both are then told "Some of these rights have gone". Cy could accept once it was past midnight again.

### Blemishes
- At 390 pixels, a long title with no spaces, such as "DSC_20261104_Harbour_Fog_Morning_Hamburg_final_v2.jpg", makes a request's page and a license's 805 pixels wide.
- A PNG's transparent parts are black in its preview.

### What the proofs permit
In a scratch copy I made four slips at once, and `stet prove` still passed all 234 claims. The committed code has none of them, and README.md now says that each is only tested.
- Disabling a client didn't add them to the app's own list of disabled accounts, which is what offers and extensions go by.
- Joining saved neither a name nor that the account awaits approval, which leaves it approved.
- A license that had been ended early was sent to the page with its original dates.
- An extended offer was sent to the page with its original deadline.

## 9 January 2027, at 5df1aa5
A second review, which looked where the first didn't. I found two small bugs, both in the page. I saw no overlap, wrong carving or leak of a holder. The code is as it was, so the findings above still stand.

**What I tried,** on the built server with Chromium and a mail relay:
- Invitations: joining over one, sending one twice, disabling one, old links and odd addresses.
- Back, reload and links with boxes ticked or a form half filled, and pieces that change under an open page or dialog.
- Double clicks and taps on Approve, two people editing one picture, two accounts in one browser, and the time zones UTC−11 and UTC+14.
- Most screens at 390 and 1,280 pixels, looking for text that's cut off.
- Control characters, markup and mail commands in names, titles and messages, and a relay that refuses in seven ways.
- Previews that are huge, empty, cut short or not pictures, and a catalog of 20,000, which opened in six seconds.
- Saved data that's cut short, damaged or can't be written, and two servers on one folder.
- Upgrading from the release before extensions with a page open and mail queued, and going back.

I couldn't try `out/backup`, since this toolchain doesn't come with it.

### Bug 1: Back ticks pieces that she had unticked
- **Input:** Ann holds book covers exclusively in France until 9 April, and Cy in Japan until 8 June. Bo asks for them exclusively in France, Germany and Japan, from 19 January for over a year, so three pieces are available. On his request she unticks France and Japan, opens Ann's license from "In the way", and presses Back.
- **Right answer:** only Germany is ticked. NOTES.md says that once she has used a box, nothing is ticked for her again until she reopens the request. Back doesn't seem to count as reopening, since if she unticks just one piece, it's still unticked after Back.
- **What happened:** all three were ticked, with no notice, and the button said "Grant 3 pieces". Pressing it gave Bo France and Japan exclusively, with no fee and no confirmation.
- **One box can go wrong too,** if she ends Ann's license from 28 February before pressing Back. If she had unticked France, it came back ticked. If she had unticked Germany, that stayed unticked, but France was ticked with its 41 new days, though a piece that grows should be unticked. That last one breaks the rule even if Back does count as reopening, since everything should then be ticked.

### Bug 2: on a phone, she can't tell an applicant from an impostor
- **Input:** Ann joins as "Ann Lindqvist", with ann.lindqvist@northlightbooks.example. Within the hour a stranger joins under the same name, with ann.lindqvist@northlightbooks.example.evil.test. She opens People on a screen 390 pixels wide.
- **Right answer:** she can read each address whole. It's the only thing that an applicant has shown to be theirs, and an approval is never taken back.
- **What happened:** the two rows were the same, and each read "ann.lindqvist@northlightbooks.exampl…" beside its Approve button. Her one mail gave only the real address. The confirmation for "Make photographer" gives only the name. At 1,280 pixels both addresses were whole.

### For the owner to decide
I saw each of these. They're numbered on from the first review's.

7. **Searching the licenses for a territory can give the opposite answer.** "Sea" had exclusive licenses for "Worldwide", "Europe" and "Worldwide except France". A search for "Sea France" found only the last, which is the one that doesn't cover France. Should it go by the rights, and not by their wording?
8. **An agent who is disabled can come back by an invitation.** While he had her role, he invited a second address as a photographer. She disabled him, and that link still gave her role afterward. The second account is on the People screen, but nothing says who invited it. Should disabling someone end their invitations?
9. **Renaming a picture changes what its licenses say.** She renamed "Fog" to "Harbour", with no warning. Ann's license then read "Harbour", with no trace of the old title and no mail. She then listed a new "Fog" and granted it to Bo, so both have a mail that grants them "Fog" exclusively, for the same rights. Should a license keep the title that it was granted under?
10. **A mistyped invitation can't be put right.** She invited dee@exmaple.com and recorded Dee's exclusive license, and both mails went to that address. The account can't then be deleted or given another address, and Dee's real account clashes with her own license. An address that can't be mailed, such as a..b@example.com, is also taken with no warning. Should she be able to correct one that hasn't been accepted?
11. **A full mailbox loses a mail at once.** The relay answered "552 Mailbox full" to the mail that ended Ann's license, and it was given up after that one try. Only the server's log says so. The other six refusals were tried again, and delivered. This goes with question 1.
12. **One much-licensed picture slows the desk, even with nothing waiting.** With only shared requests, each granted whole, the desk took 0.2 seconds with 1,000 on one picture, 0.9 with 2,000, 4 with 4,000 and 13 with 6,000. Will a picture ever have that many?

### Blemish
- A name that has a right-to-left override (U+202E) reverses the words after it, so a request's date read "7202 naJ 9".
