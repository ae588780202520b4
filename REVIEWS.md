# Reviews

## 9 January 2027, at d989f43
I found one small bug. I couldn't make an exclusive license overlap another for the same catalog entry, make the pieces differ from a request, or see another client's rows.

**What I tried,** on the built server with Chromium and a mail relay, and in scenes:
- A visitor, someone who awaits approval and another client, each calling on someone else's offer and request.
- Sixty races of accepting, extending, retracting, withdrawing, declining and a rival's grant, with the server killed after some. Two photographers disabling each other at once.
- Old screens, Back, midnight with a page open, a lost reply across a restart, and a preview while the server is down.
- Two lapsed offers from one request, a license ended twice, and a client who is given her role and loses it.
- Half-typed and impossible dates, the years 0 and 9999, odd fees, titles and names, and long text on a phone.
- A relay that defers one address and refuses another, or is down for days.
- Offering a request of 7,251 pieces from the page, which took about five seconds, and flooding the desk.

### Bug: one title can be listed twice, and sold exclusively twice
- **Input:** with "Add a picture", list "Kızkulesi" and then "KIZKULESİ", which is the same Turkish word in capitals. Or list "İzmir" and "izmir". Or list "Fog", and then paste "Fog" followed by U+FFFC, the unseen mark that stands for an image in copied text.
- **Right answer:** the second is refused. Rule 10 in NOTES.md says that no two pictures have the same title, "whatever their capitals, spacing or unseen marks".
- **What happened:** both were listed each time, and the two cards for "Fog" read the same. For "Fog" and "Kızkulesi", I then granted Ann one entry and Bo the other, exclusively, worldwide, for all uses and the same 100 days, with no warning.

### For the owner to decide
I saw each of these. All but the first follow from something that README.md or NOTES.md already says.

1. **Mail is dropped after a long outage.** She ended Ann's license while the relay was down. After an outage of two days Ann got the mail, and after one of four she never did, since a mail is given up after 72 hours. No screen says so, and Ann could go on using rights that have been sold again. Should it be retried for longer, or shown on the desk?
2. **A few approved accounts can stop the desk.** README.md said that it takes a few dozen. Each of mine sent 100 exclusive requests for everything, for ten years, on a picture with scattered shared licenses. Disabling them brought the desk back. Is an allowance of 100 still right?

   | Licenses on the picture | The desk, with one such account | It didn't open with |
   |-|-|-|
   | 100 | 0.3 seconds, 8 MB | 20 accounts, though it did with 10 |
   | 600 | 5 seconds, 43 MB | 4 accounts |
   | 2,000 | 23 seconds, 88 MB | 2 accounts |
3. **The desk can miss a lapse, or tell of the wrong one.** Bo's first offer lapses on 8 March and his second on 10 March. She extends the first to 15 March. On 16 March his row says "Its offer lapsed at the end of 10 Mar 2027", both if the first has lapsed again and if he has accepted it. If he turned the second down, the row says nothing of the lapse on 15 March. Should an extension make an offer the newest?
4. **A client can be charged twice for the same rights.** Bo's offer lapses, he asks again, and she makes him the same offer from the new request. She can still extend the old one, and its page doesn't mention the new one. Bo can accept both, at EUR 1,250.50 each, and has every license twice. His only warning is "Already held" at the side of the page. Should she be warned, or refused?
5. **A client who looks twice can guess that a clash was an offer.** Cy's clash with Bo's offer was there at 23:59:50 on its last day and gone 20 seconds later, which also gives away the deadline. It doesn't show whose it was. Is that within rule 4?
6. **Putting the server's clock back can block a sound offer too.** Bo's offer lapses at midnight, she offers those rights to Cy, and the clock is put back an hour. Both are then told "Some of these rights have gone". Cy could accept once it was past midnight again.

### Blemishes
- At 390 pixels, a long title with no spaces, such as "DSC_20261104_Harbour_Fog_Morning_Hamburg_final_v2.jpg", makes a request's page and a license's 805 pixels wide.
- A PNG's transparent parts are black in its preview.

### What the proofs permit
In a scratch copy I made four slips at once, and `stet prove` still passed all 234 claims. The committed code has none of them, and README.md now says that each is only tested.
- Disabling a client didn't add them to the app's own list of disabled accounts, which is what offers and extensions go by.
- Joining saved neither a name nor that the account awaits approval, which leaves it approved.
- A license that had been ended early was sent to the page with its original dates.
- An extended offer was sent to the page with its original deadline.
